.ledger {
  display: grid;
  grid-template-columns: repeat(auto-fit, minmax(9.2rem, 1fr));
  gap: .4rem;
}

li {
  --token-size: 1.3rem;
  padding: .35rem .55rem;
  border-top: 2px solid var(--thread);
  border-radius: 0 0 8px 8px;
  background: var(--panel);
  font-size: .88rem;
  line-height: 1.25;
}

h2 {
  display: flex;
  gap: .4rem;
  align-items: center;
  color: var(--thread);
  font-size: 1.05rem;
  line-height: 1.4;
}

p { color: var(--dim) }
.alarm { color: var(--alarm) }
.lost { filter: grayscale(1) }
.lost i { text-decoration: line-through }

.elegy {
  padding: .5rem .8rem;
  border-radius: 8px;
  background: #3a1620;
  color: var(--cream);
}

@media (max-width: 720px) {
  .ledger { grid-template-columns: 1fr; gap: 0 }

  li {
    display: flex;
    gap: 1rem;
    align-items: center;
    justify-content: space-between;
    padding: 0 .4rem;
    border: 0;
    background: none;
  }

  li i { display: none }
  .elegy { padding-block: .3rem; font-size: .85rem; line-height: 1.2 }
}
