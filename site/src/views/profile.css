.profile { display: grid; gap: .6rem; padding: .8rem 1rem 1rem }
header { --cameo-size: 3rem; display: flex; gap: .7rem; align-items: center }
header button { margin-left: auto }
h3 { font-size: 1.35rem; line-height: 1.1 }
h4 { margin: .4rem 0 0 }
.character, #companions { font-size: .95rem; font-style: italic }

.prospects {
  --cameo-size: 2.2rem;
  display: grid;
  grid-template-columns: 1fr 1fr;
  gap: .35rem;
}

.prospects :global(button) { flex-wrap: wrap; padding-block: .35rem }
.prospects span { flex: 1 1 5rem }
.prospects small { display: block; font-size: .8rem }
