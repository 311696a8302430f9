.words {
  position: relative;
  display: grid;
  grid-template-columns: minmax(0, 1fr);
  gap: 1.1rem;
  justify-items: center;
  max-width: 62rem;
  margin-inline: auto;
  padding: 0 1rem 3rem;
  text-align: center;
}

.words :global(h1) {
  font-size: var(--title-size, clamp(1.8rem, 4vw, 2.6rem));
  font-style: italic;
  line-height: 1.1;
}

.words :global(.lead) { max-width: var(--lead-width, 40rem); color: var(--dim); font-size: 1.2rem }
