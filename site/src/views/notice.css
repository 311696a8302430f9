.words { display: grid; gap: 1.1rem; justify-items: center; padding: 0 1rem 3rem; text-align: center }
h1 { font-size: clamp(1.8rem, 4vw, 2.6rem); font-style: italic; line-height: 1.1 }
.lead { max-width: 40rem; color: var(--dim); font-size: 1.2rem }
