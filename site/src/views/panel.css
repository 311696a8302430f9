.side-panel { display: grid; gap: .6rem; padding: .8rem 1rem 1rem }
header { --cameo-size: 3rem; display: flex; gap: .7rem; align-items: center }
header button { flex: none; margin-left: auto }
.side-panel :global(h3) { font-size: 1.35rem; line-height: 1.1 }
.side-panel :global(h4) { margin: .4rem 0 0 }
