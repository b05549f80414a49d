.preview {
  fill: none;
  stroke: var(--swing);
  stroke-width: 8;
  stroke-dasharray: 0 16;
  stroke-linecap: round;
  stroke-linejoin: round;
  filter: drop-shadow(0 1px 1.5px #000a);
}

.landing, .halo { cursor: pointer; pointer-events: auto }
.pin { stroke: var(--swing); stroke-width: 5; filter: drop-shadow(0 0 2px var(--ink)) }
.dot, .marker { fill: var(--swing); stroke: var(--ink); stroke-width: 3 }
.landing text { fill: var(--ink); font-size: 31px; font-weight: 700; text-anchor: middle }
.landing:hover .dot, .landing:hover .marker { stroke: white }
.halo { fill: transparent }
.halo:hover { fill: #fff3 }
.drops { stroke: var(--gold); stroke-width: 7; animation: beckon 0.7s ease-in-out infinite alternate }

@keyframes beckon { to { scale: 1.25; opacity: 0.5 } }
@media (prefers-reduced-motion: reduce) { .drops { animation: none } }
