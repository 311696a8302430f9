.words {
  display: grid;
  gap: 1.1rem;
  justify-items: center;
  position: relative;
  margin-top: -1.5rem;
  padding: 0 1rem 2rem;
  text-align: center;
}

h1 { font-size: clamp(2rem, 5vw, 3.4rem); font-style: italic; line-height: 1.1 }
.lead { max-width: 44rem; font-size: 1.2rem; color: var(--dim) }
ol { display: flex; flex-wrap: wrap; gap: .5rem; justify-content: center }

li {
  display: flex;
  gap: .5rem;
  align-items: center;
  padding: .35rem .9rem .35rem .4rem;
  border-radius: 2rem;
  background: var(--panel);
  font-style: italic;
}

.row { justify-content: center; align-items: center; margin-top: .4rem }

label {
  display: flex;
  flex-wrap: wrap;
  gap: .5rem;
  align-items: center;
  color: var(--dim);
  font-size: 1rem;
  font-weight: 400;
}

input { width: 4.5rem }
