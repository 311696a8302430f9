.gathering {
  display: grid;
  grid-template-columns: 1.1fr 1fr;
  gap: 1.5rem 3rem;
  align-content: center;
  max-width: 76rem;
  min-height: 100dvh;
  margin-inline: auto;
  padding: 1.5rem;
}

/* The list gets shorter when the offers go, which would move a portrait that was centered. */
.gathering:has(:global(.lesson)) { align-content: start }

header { grid-column: 1 / -1; text-align: center }
h1 { font-size: 2.6rem; font-style: italic }
section { display: grid; gap: 1rem; align-content: start }
ol { display: grid; gap: .5rem }

li {
  display: grid;
  grid-template-columns: auto 1fr;
  gap: .8rem;
  align-items: center;
  min-height: 3.6rem;
  padding: .55rem .8rem;
  border-radius: 8px;
  background: var(--panel);
  animation: speak .6s backwards;
}

.version {
  display: flex;
  gap: .8rem;
  align-items: center;
  justify-content: space-between;
}

.faces { display: flex; padding-left: .5rem }
.faces > :global(*) { margin-left: -.5rem; outline: 2px solid var(--panel) }
q { color: var(--thread); font-size: 1.15rem; font-style: italic }
.alarm { color: var(--alarm) }

footer {
  display: flex;
  flex-wrap: wrap;
  gap: .8rem;
  align-items: center;
  justify-content: space-between;
  font-size: 1.15rem;
}

@keyframes speak { from { opacity: 0; translate: 0 .6rem } }

@media (max-width: 860px) {
  .gathering { grid-template-columns: 1fr; padding-inline: 1rem }
}
