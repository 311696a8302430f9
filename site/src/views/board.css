.board {
  display: grid;
  grid-template-columns: minmax(0, 1fr) 23rem;
  max-width: 88rem;
  margin-inline: auto;
}

main {
  display: grid;
  grid-template-columns: minmax(0, 1fr);
  gap: .5rem;
  align-content: start;
  padding: .6rem 1.2rem 1rem;
}

header {
  display: flex;
  flex-wrap: wrap;
  gap: .3rem 1rem;
  align-items: center;
  justify-content: space-between;
}

h1 { font-size: 1.45rem; font-style: italic; line-height: 1.1 }

aside {
  position: sticky;
  top: 0;
  display: flex;
  flex-direction: column;
  height: 100dvh;
  background: var(--panel);
}

.middle, .sheet {
  flex: 1 1 auto;
  overflow-y: auto;
  scrollbar-color: var(--line) transparent;
}

hgroup { margin-right: auto }
.tools { display: flex }
.dock { display: flex; flex: none; flex-direction: column }

/* On a wide screen, a sheet takes the place of the news. */
@media (width > 1020px) {
  aside:has(.sheet) .middle { display: none }
  .dock:has(.sheet) { flex: 1; min-height: 0 }
}

/* On a narrow screen the decade goes above the valley, and the turn stays along the bottom edge. */
@media (max-width: 1020px) {
  .board { display: flex; flex-direction: column }
  main, aside { display: contents }
  main > :global(*) { width: auto; margin: .3rem .6rem }
  header { order: -2 }
  header > :global(.orbit) { order: 1 }
  .top, .middle { order: -1; background: var(--panel) }
  .middle { flex: none }

  .dock {
    position: sticky;
    z-index: 2;
    bottom: 0;
    background: var(--panel);
    box-shadow: 0 -6px 24px #000a;
  }

  .sheet { max-height: 44dvh }
  main :global(.resident), main :global(.hung) { scroll-margin-bottom: calc(44dvh + 10rem) }
}
