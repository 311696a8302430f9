@import "stet/look";

@palette { color: #e9b44c; gray: cool }

:root {
  color-scheme: dark;
  --font-sans: "Iowan Old Style", "Palatino Linotype", Palatino, Georgia, "Liberation Serif", serif;
  --font-heading: var(--font-sans);
  --font-size: 17px;
  --radius: 8px;
  --night: #0e1329;
  --panel: #192040;
  --raised: #242d55;
  --line: #36406e;
  --cream: #f4ead2;
  --dim: #aab1d3;
  --gold: #f0c468;
  --alarm: #ff9c8a;
  --ink: #35240f;
}

html, body { background: var(--night); color: var(--cream); line-height: 1.35 }
h1, h2, h3, p, ul, ol, figure { margin: 0 }
h1, h2, h3 { font-weight: 500; letter-spacing: 0 }
ul, ol { padding: 0; list-style: none }
li { margin: 0 }
small, .muted { color: var(--dim) }
[tabindex="-1"]:focus { outline: none }

button, input { font-size: 1rem }

button:where(:not(.plain, .ghost, .link)), input {
  background: var(--raised);
  border-color: var(--line);
  color: var(--cream);
}

button:where(:not(.plain, .link, :disabled)):hover { filter: brightness(1.15) }

button.primary {
  background: var(--gold);
  border-color: var(--gold);
  color: var(--ink);
  font-size: 1.1rem;
  font-weight: 700;
  min-height: 2.75rem;
  padding-inline: 1.4rem;
}

dialog { background: var(--panel); color: var(--cream); border-color: var(--line) }

.eyebrow {
  color: var(--gold);
  font-size: .8rem;
  letter-spacing: .14em;
  text-transform: uppercase;
}

/* Each instruction has one color wherever it appears. */
.thread-landmark { --thread: #7fd1a0 }
.thread-paces { --thread: #f5b15c }
.thread-stone { --thread: #86bdf5 }
.thread-dial { --thread: #c9a4f5 }
.thread-knock { --thread: #f596b0 }

@media (prefers-reduced-motion: reduce) {
  *, ::before, ::after { animation: none !important; transition: none !important }
}
