.entries { display: grid; gap: .4rem }
li { display: flex; gap: .55rem }
li :global(svg) { flex: none; margin-top: .15rem; opacity: .8 }
.topic-death { color: var(--dim) }
.topic-learning { color: #a9e3bf }
.topic-mishap { color: var(--alarm) }
.chronicle { display: grid; gap: 1.2rem; padding: 1.2rem .5rem }
section { display: grid; grid-template-columns: 4rem 1fr }
h3 { color: var(--gold); font-size: 1.2rem; line-height: 1.15 }
