.dial { position: relative; isolation: isolate; width: 100%; max-width: clamp(12rem, 100dvh - 29rem, 17rem); margin: auto }
svg { display: block; width: 100% }

.face { fill: var(--rough) }
.ring, .tick { fill: none; stroke: var(--line); stroke-width: 0.7 }
.hand { stroke: var(--swing); stroke-width: 3.5; stroke-linecap: round }
.hub { fill: white }

/* A grip is wider than its chip, and mustn't take the presses that are meant for another's. */
.chip { z-index: 1 }
.selected { box-shadow: 0 0 0 2px var(--ink), 0 0 0 4px var(--swing) }
