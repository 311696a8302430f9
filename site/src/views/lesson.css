.lesson {
  grid-column: 2;
  display: flex;
  gap: .8rem;
  align-items: center;
  justify-content: space-between;
  min-height: 1.9rem;
  margin-top: -.5rem;
}

p { color: var(--gold) }
p:empty { position: absolute }
button { flex-shrink: 0 }

.offer {
  flex-shrink: 1;
  justify-content: start;
  gap: .35rem;
  height: auto;
  min-height: 1.9rem;
  padding: .15rem .55rem;
  border: 1px solid var(--line);
  font-size: .92rem;
  font-weight: 400;
  line-height: 1.15;
  text-align: left;
  white-space: normal;
}
