.words.prologue {
  --title-size: clamp(2rem, 5vw, 3.4rem);
  --lead-width: 44rem;
  max-width: none;
  margin-top: -1.5rem;
  padding-bottom: 2rem;
}

ol { display: flex; flex-wrap: wrap; gap: .5rem; justify-content: center }

li {
  display: flex;
  gap: .5rem;
  align-items: center;
  padding: .35rem .9rem .35rem .4rem;
  border-radius: 2rem;
  background: var(--panel);
  font-style: italic;
}

.row { justify-content: center; align-items: center; margin-top: .4rem }

label {
  display: flex;
  flex-wrap: wrap;
  gap: .5rem;
  align-items: center;
  color: var(--dim);
  font-size: 1rem;
  font-weight: 400;
}

input { width: 4.5rem }
