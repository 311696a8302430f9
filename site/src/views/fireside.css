ul { display: grid; gap: .55rem }

li {
  --token-size: 1.4rem;
  display: grid;
  grid-template-columns: auto 1fr;
  gap: .2rem .5rem;
}

b { color: var(--alarm) }
.faint { display: flex; opacity: .35 }
.offers { display: flex; flex-wrap: wrap; grid-column: 2; gap: .3rem }
.offers:not(:has(:global(button))) { display: none }
