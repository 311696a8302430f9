.board {
  display: grid;
  grid-template-columns: minmax(0, 1fr) 23rem;
  max-width: 88rem;
  margin-inline: auto;
}

main {
  display: grid;
  grid-template-columns: minmax(0, 1fr);
  gap: .5rem;
  align-content: start;
  padding: .6rem 1.2rem 1rem;
}

header {
  display: flex;
  flex-wrap: wrap;
  gap: .3rem 1rem;
  align-items: center;
  justify-content: space-between;
}

h1 { font-size: 1.45rem; font-style: italic; line-height: 1.1 }

aside {
  position: sticky;
  top: 0;
  display: flex;
  flex-direction: column;
  height: 100dvh;
  background: var(--panel);
}

.middle { flex: 1; overflow-y: auto; scrollbar-color: var(--line) transparent }
