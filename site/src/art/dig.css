.clue { animation: find 1s }

.footprints {
  fill: none;
  stroke: #e3c9a0;
  stroke-dasharray: 4 13;
  stroke-linecap: round;
  stroke-width: 4;
}

@keyframes find { from { opacity: 0 } }
