.guide { width: min(42rem, 94vw); max-width: none }
.guide h2 { font-size: 1.6rem; font-style: italic }
.guide > * + * { margin-top: .6rem }
ul { display: grid; gap: .3rem }
p, li { color: var(--dim) }
b { color: var(--cream) }
.legend { display: flex; gap: .5rem; align-items: center }
