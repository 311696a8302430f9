.token {
  position: relative;
  display: inline-grid;
  flex: none;
  place-items: center;
  width: var(--token-size, 1.6rem);
  height: var(--token-size, 1.6rem);
  border-radius: 50%;
  background: var(--thread);
  color: #161a30;
}

.token :global(svg) { width: 66%; height: 66%; stroke-width: 2.4 }

.wrong {
  background: #3a1620;
  color: var(--thread);
  outline: 1.5px dashed var(--alarm);
  outline-offset: -1px;
}

.sung::after {
  content: "♪";
  position: absolute;
  z-index: 1;
  top: -.42rem;
  right: -.22rem;
  color: white;
  font: 700 .85rem/1 sans-serif;
  text-shadow: 0 0 2px black, 0 0 2px black, 0 0 2px black;
}
