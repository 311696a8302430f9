.weave { display: block; width: 100%; background: var(--panel) }

text {
  fill: var(--dim);
  font-size: 13.5px;
  paint-order: stroke;
  stroke: var(--panel);
  stroke-linejoin: round;
  stroke-width: 5;
}

.year path { stroke: #232b52 }
.year text { text-anchor: middle }
.comet path { stroke: #6b5c3c; stroke-dasharray: 2 4 }
.comet text { fill: var(--gold) }
.strand { color: #59639a }
.wrong { color: #96565c }
.traced { color: var(--thread) }
.traced.wrong { color: #f04a38 }
text.traced { fill: var(--cream) }
.strand path { fill: none; stroke: currentColor; stroke-width: 1.3 }
line { stroke: currentColor; stroke-linecap: round; stroke-width: 3.5 }
.keepsake line { stroke-dasharray: 6 2; stroke-linecap: butt; stroke-width: 6 }
circle { fill: currentColor }
