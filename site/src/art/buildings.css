.roof { display: block; width: 100%; overflow: visible }
.keepsake { width: 2.1rem; height: 2.1rem }

.smoke {
  fill: none;
  stroke: #aab1d3;
  stroke-width: 5;
  stroke-linecap: round;
  opacity: .25;
}

.sails { animation: turn 40s linear infinite }

@keyframes turn { to { rotate: 360deg } }
