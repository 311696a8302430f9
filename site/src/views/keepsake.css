.hung, .emblem { display: grid; flex: none; place-items: center }
.hung > :global(*), .emblem > :global(*) { grid-area: 1 / 1 }
.hung { padding: 0; border-radius: 4px; cursor: pointer }
.hung:hover { filter: brightness(1.1) }
.hung[aria-pressed="true"] { box-shadow: 0 0 0 2px var(--ink), 0 0 0 4px var(--gold) }
.emblem :global(.keepsake) { width: 3rem; height: 3rem }

b, #no-choices { color: var(--alarm) }
#travels { display: flex; flex-wrap: wrap; gap: 0 .4rem; color: var(--dim); font-size: .92rem }
#travels li:not(:last-child)::after { content: " →" }
label { font-size: .92rem; font-weight: 400 }
.offers { display: flex; flex-wrap: wrap; gap: .3rem; align-items: center }
.gift { column-gap: .6rem; padding-top: .6rem; border-top: 1px solid var(--line) }
.destinations { display: grid; gap: .3rem }
.destinations :global(small), .gift small { font-size: .85rem }
