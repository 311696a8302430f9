.orbit { flex: 1 1 20rem; max-width: 31rem; overflow: visible }

.arc {
  fill: none;
  stroke: #5a66a3;
  stroke-dasharray: 1 4;
  stroke-linecap: round;
  stroke-width: 1.5;
}

circle { fill: var(--night); stroke: var(--gold) }
.past { fill: var(--gold) }
text { fill: var(--dim); font-size: 14px; text-anchor: middle }
