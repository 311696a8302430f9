.houses { display: grid; grid-template-columns: 1fr 1fr; gap: .4rem 1.2rem }
section { min-width: 0 }
header { position: relative }

header h2 {
  position: absolute;
  inset: auto 0 .35rem;
  font-size: 1.2rem;
  text-align: center;
  text-shadow: 0 1px 3px #000a;
}

h2 small { margin-left: .3rem; color: #f4ead2cc; font-size: .8rem }

/* The wall is lit from the hearth, and the names are written on the floor. */
.room {
  --token-size: 1.15rem;
  margin-inline: 2.5%;
  border: solid #4b3024;
  border-width: 3px 5px 0;
  border-radius: 0 0 4px 4px;
  background: linear-gradient(to top, #4b3024 2.35rem, #8a6038 2.35rem 2.8rem, transparent 0), radial-gradient(at 50% 80%, #fbe6b4, #d7aa68);
}

.unlit {
  border-color: #2a2433;
  background: linear-gradient(to top, #2a2433 2.8rem, #1b2140 0);
}

.shelf {
  display: flex;
  gap: .5rem;
  align-items: center;
  height: 2.4rem;
  padding: .25rem .5rem 0;
}

/* A window on the night. */
.shelf::after {
  content: "";
  flex: none;
  width: 2.3rem;
  height: 1.7rem;
  margin-left: auto;
  border: 2px solid #4b3024;
  background: linear-gradient(#4b3024 0 0) center / 2px 100% no-repeat, linear-gradient(#4b3024 0 0) center / 100% 2px no-repeat, #2b3570;
}

.threat {
  display: flex;
  gap: .25rem;
  align-items: center;
  padding: .1rem .6rem;
  border-radius: 1rem;
  background: #9c2c20;
  color: white;
  font-size: .9rem;
}

.people { display: flex; justify-content: center; height: 10.3rem }

.people p {
  max-width: 16rem;
  margin-top: 1.5rem;
  color: var(--dim);
  font-style: italic;
  text-align: center;
}

.resident {
  display: flex;
  flex: 0 1 5rem;
  flex-direction: column;
  align-items: center;
  justify-content: end;
  gap: 0;
  min-width: 0;
  padding: 0 0 .25rem;
  border-radius: 8px 8px 0 0;
  cursor: pointer;
}

.resident:hover { background: #ffffff30 }

.resident[aria-pressed="true"] {
  background: #ffffff40;
  box-shadow: inset 0 -3px var(--gold);
}

.resident > svg {
  flex: none;
  width: 100%;
  height: 5.6rem;
  margin-bottom: .3rem;
  overflow: visible;
}

.tokens {
  display: flex;
  flex-wrap: wrap-reverse;
  gap: 1px;
  justify-content: center;
  width: 3.7rem;
}

.tokens > :global(*) { box-shadow: 0 0 0 1px #35240f99; animation: appear .4s }

.trade {
  display: grid;
  flex: none;
  place-items: center;
  width: 1.2rem;
  height: 1.2rem;
  margin: -1.25rem 0 .05rem 2.4rem;
  border-radius: 4px;
  background: #4b3024;
  color: #e3c9a0;
}

.trade :global(svg) { width: .8rem; height: .8rem }
.name { color: var(--cream); font-size: .9rem; line-height: 1rem }
.detail { color: #e3c9a0; font-size: .75rem; line-height: .95rem; white-space: nowrap }

#pawnshop {
  --token-size: 1.15rem;
  margin: .7rem 1.2% 0;
  padding: .45rem .8rem;
  border: 1px solid var(--line);
  border-radius: 8px;
  background: var(--panel);
}

#pawnshop, #pawnshop ul { display: flex; flex-wrap: wrap; gap: .4rem 1.4rem; align-items: center }
#pawnshop h2, #pawnshop li { display: flex; gap: .5rem; align-items: center }
#pawnshop h2 { color: var(--gold); font-size: 1.1rem }
#pawnshop label { gap: 0; font-size: .92rem; font-weight: 400; line-height: 1.15; cursor: pointer }
#pawnshop .urgent { color: var(--alarm) }

.away {
  --token-size: 1.1rem;
  display: flex;
  flex-wrap: wrap;
  gap: .2rem .9rem;
  margin: .6rem 1rem 0;
  color: var(--dim);
}

.away > span { display: flex; gap: .2rem; align-items: center; color: var(--cream) }

@keyframes appear { from { scale: 2.2; opacity: 0 } }

@media (max-width: 720px) {
  .houses { grid-template-columns: 1fr }
  .room { margin-inline: 1% }
  .name { font-size: .8rem }
  .detail { font-size: .7rem }
}
