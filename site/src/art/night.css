.night { display: block; width: 100%; height: max(17rem, min(38.3vw, 62vh)) }
.star { fill: #eef2ff; opacity: .8 }
.star:nth-of-type(5n) { animation: twinkle 3s infinite alternate }
.star:nth-of-type(7n) { animation: twinkle 4.6s infinite alternate-reverse }

@keyframes twinkle { to { opacity: .15 } }
