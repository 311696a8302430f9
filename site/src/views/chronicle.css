.entries { display: grid; gap: .4rem }
li { display: flex; gap: .55rem }
li :global(svg) { flex: none; margin-top: .15rem; opacity: .8 }
.topic-death { color: var(--dim) }
.topic-learning { color: #a9e3bf }
.topic-mishap { color: var(--alarm) }
