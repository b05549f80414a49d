.playing-green { position: relative; user-select: none }
svg { display: block; width: 100%; overflow: visible }
.action { position: absolute; inset: 0; will-change: transform }

.preview polyline {
  fill: none;
  stroke: var(--swing);
  stroke-width: 8;
  stroke-dasharray: 0 16;
  stroke-linecap: round;
  stroke-linejoin: round;
  filter: drop-shadow(0 1px 1.5px #000a);
  pointer-events: none;
}
.preview:hover polyline { stroke-dasharray: none }

.landing { cursor: pointer }
.marker { fill: var(--swing); stroke: var(--ink); stroke-width: 3 }
.landing text { fill: var(--ink); font-size: 31px; font-weight: 700; text-anchor: middle }
.halo { fill: transparent }
.landing:hover .halo { fill: #fff3 }
.drops .halo { stroke: var(--gold); stroke-width: 7; animation: beckon 0.7s ease-in-out infinite alternate }

.ring { width: 62%; aspect-ratio: 1; border: 2px solid var(--swing); border-radius: 50%; transition: width 0.15s }
:global(.grip):hover .ring { width: 85%; background: #fff2 }
.arrow { fill: none; stroke: white; stroke-opacity: 0.6; stroke-width: 6; stroke-linecap: round; stroke-linejoin: round }

@keyframes beckon { to { scale: 1.25; opacity: 0.5 } }
@media (prefers-reduced-motion: reduce) { .drops .halo { animation: none } }
