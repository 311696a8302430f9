button {
  justify-content: start;
  gap: .35rem;
  height: auto;
  min-height: 1.9rem;
  padding: .15rem .55rem;
  border: 1px solid var(--line);
  font-size: .92rem;
  font-weight: 400;
  line-height: 1.15;
  text-align: left;
  white-space: normal;
}

button:disabled { opacity: .6 }
