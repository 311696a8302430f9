ul { display: grid; gap: .5rem }

li {
  --token-size: 1.4rem;
  display: flex;
  flex-wrap: wrap;
  gap: .2rem .5rem;
  align-items: center;
  padding-left: 1.9rem;
}

li > :global(:first-child) { margin-left: -1.9rem }
p:not(.unknown) { flex: 1 1 90% }
b { color: var(--alarm) }
.faint { display: flex; opacity: .35 }
.offers { display: flex; flex-wrap: wrap; gap: .3rem }
.offers:empty { display: none }

details { flex: 1; margin-block: 0; padding: 0; border: 0 }
summary { display: flex; gap: .5rem; align-items: center; padding: .1rem 0; font-weight: 400 }
summary:hover { color: var(--gold) }
details .offers { margin: .25rem 0 0 1.9rem }
details .offers:empty { display: block; color: var(--dim); font-size: .92rem }
details .offers:empty::before { content: "There’s nothing to arrange." }
