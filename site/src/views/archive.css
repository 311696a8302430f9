.archive { justify-self: stretch; text-align: left }
.archive :global([role="tab"]) { border-block-start: 0; background: none }
.panel { margin: 0; padding: .2rem 0 0 }

.album {
  display: grid;
  grid-template-columns: repeat(auto-fill, minmax(min(21rem, 100%), 1fr));
  gap: 2rem;
  padding: 1.2rem .5rem;
}
