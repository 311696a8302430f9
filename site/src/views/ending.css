.step { display: grid; gap: .5rem }
.row { align-items: center; justify-content: center }

blockquote {
  display: grid;
  gap: .8rem;
  max-width: 33rem;
  margin: .5rem 0;
  padding: 1.8rem 2.2rem;
  border: 0;
  background: radial-gradient(#fbf1d8, #e6cf9c);
  color: var(--ink);
  font-size: 1.2rem;
  font-style: italic;
  text-align: left;
  rotate: -1deg;
  animation: unfold 1.2s;
}

blockquote footer { text-align: right }

@keyframes unfold { from { opacity: 0; scale: 1 .3 } }
