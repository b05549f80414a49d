.playing-green { position: relative; user-select: none }

/* A shape would take presses even where a mask hides it, far outside the picture. */
svg { display: block; width: 100%; overflow: visible; pointer-events: none }
.action { position: absolute; inset: 0; will-change: transform }

.played { opacity: 0.55; transition: opacity 0.3s }
.played.solved { opacity: 1 }

/* The grip of a ball that's by the picture's edge is cut off there. */
.reach { position: absolute; inset: 0; overflow: clip; pointer-events: none }
.reach :global(.grip) { pointer-events: auto }

.ring { width: 62%; aspect-ratio: 1; border: 2px solid var(--swing); border-radius: 50%; transition: width 0.15s }
:global(.grip):hover .ring { width: 85%; background: #fff2 }
.arrow { fill: none; stroke: white; stroke-opacity: 0.6; stroke-width: 6; stroke-linecap: round; stroke-linejoin: round }

.sunk { fill: #c9cfc6; animation: sink 0.3s ease-in }
.spark { stroke: var(--swing); stroke-width: 8; stroke-linecap: round; opacity: 0; animation: fly 0.7s ease-out }

@keyframes sink { from { scale: 1.45; fill: white } }
@keyframes fly { from { opacity: 1 } to { translate: 0 -80px } }

@media (prefers-reduced-motion: reduce) {
  .sunk, .spark { animation: none }
}
