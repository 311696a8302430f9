ul { display: grid; gap: .5rem }

li {
  --token-size: 1.4rem;
  display: flex;
  flex-wrap: wrap;
  gap: .2rem .5rem;
  align-items: center;
  padding-left: 1.9rem;
}

li > :global(:first-child) { margin-left: -1.9rem }
p:not(.unknown) { flex: 1 1 90% }
b { color: var(--alarm) }
.faint { display: flex; opacity: .35 }
.offers { display: flex; flex-wrap: wrap; gap: .3rem }
.offers:empty { display: none }
