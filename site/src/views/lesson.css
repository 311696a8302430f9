.lesson {
  grid-column: 2;
  display: flex;
  gap: .8rem;
  align-items: center;
  justify-content: space-between;
  min-height: 1.9rem;
  margin-top: -.5rem;
}

p { color: var(--gold) }
p:empty { position: absolute }
button { flex-shrink: 0 }
.offer { flex-shrink: 1 }
