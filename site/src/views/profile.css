.character, #companions { font-size: .95rem; font-style: italic }

.prospects {
  --cameo-size: 2.2rem;
  display: grid;
  grid-template-columns: 1fr 1fr;
  gap: .35rem;
}

.prospects :global(button) { flex-wrap: wrap; padding-block: .35rem }
.prospects span { flex: 1 1 5rem }
.prospects small { display: block; font-size: .8rem }
.moves { display: flex; flex-wrap: wrap; gap: .3rem }
