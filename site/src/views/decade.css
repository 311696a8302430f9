.outlook { padding: .8rem 1rem; border-bottom: 1px solid var(--line) }
.outlook div { display: flex; align-items: baseline; justify-content: space-between }
h2 { color: var(--gold); font-size: 2.2rem; line-height: 1.1 }
.omen { color: var(--alarm) }
.news { display: grid; gap: .7rem; padding: 1rem }
#unfold { display: none }

.turn {
  display: grid;
  gap: .45rem;
  padding: .5rem 1rem .8rem;
  border-top: 1px solid var(--line);
  background: var(--panel);
}

.budget { display: flex; gap: .5rem; align-items: center }
.budget button { margin-left: auto }
.candles { display: flex }
.lit { color: var(--gold); fill: var(--gold) }
.spent { color: var(--line) }
#latest { color: var(--dim); font-style: italic }
#latest:empty { position: absolute }

#advice {
  justify-content: start;
  height: auto;
  padding-block: .35rem;
  font-size: .92rem;
  font-weight: 400;
  line-height: 1.2;
  text-align: left;
  white-space: normal;
}

@media (max-width: 1020px) {
  .outlook { padding-block: .35rem }
  h2 { font-size: 1.6rem }
  .turn { gap: .35rem; padding-block: .3rem .5rem }

  #unfold {
    display: flex;
    gap: .7rem;
    align-items: center;
    width: 100%;
    min-height: 2.2rem;
    padding-inline: 1rem;
    cursor: pointer;
  }

  #unfold :global(svg) { margin-left: auto }
  .news { padding-top: .2rem }
  .news h3, .news.folded { display: none }
}
