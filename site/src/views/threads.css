.threads {
  --token-size: 1.3rem;
  display: grid;
  grid-template-columns: minmax(0, 1fr);
  gap: .9rem;
  padding-top: .8rem;
}

.row { --gap: .4rem; align-items: center }
button[aria-pressed="true"] { outline: 2px solid var(--thread); outline-offset: -2px }
.chain { display: flex; flex-wrap: wrap; gap: .7rem .5rem }
li { display: flex; gap: .5rem; align-items: center; line-height: 1.15 }
li:not(:last-child)::after { content: "→"; color: var(--thread) }
small { display: block; font-size: .8rem }
