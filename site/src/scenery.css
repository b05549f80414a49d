/* A stroke widens the open ground by the ball's radius of 16, and wider ones under it are the rail. */
path { stroke-linejoin: round }
.turf-shape { fill: white; stroke: white; stroke-width: 32 }
.rail-edge { fill: none; stroke: #1b5c39; stroke-width: 40 }
.rail { fill: none; stroke: var(--rail); stroke-width: 66 }
.rail-shadow { fill: none; stroke: #07150f; stroke-width: 70; translate: 0 9px }

.turf { fill: var(--turf) }
.mowing { stroke: white; stroke-opacity: 0.045; stroke-width: 1500; stroke-dasharray: 70.7 }
.sand-lip { fill: #1f6a41 }
.sand { fill: var(--sand) }
.tee { fill: #1b5c39; stroke: #ffffff55; stroke-width: 3 }
.cup { fill: #07150f; stroke: #e9f2e2; stroke-width: 4 }

.shrub circle { fill: #1a402d }
.shrub circle:last-child { fill: #215038 }

.pole { stroke: #f8f4e6; stroke-width: 5; stroke-linecap: round }
.pennant { fill: #f8f4e6; transition: fill 0.3s }
.solved .pennant { fill: var(--gold) }

.trail {
  fill: none;
  stroke: var(--swing);
  stroke-width: var(--trail-width, 7);
  stroke-linecap: round;
  stroke-linejoin: round;
}

.lie { fill: var(--swing) }

.ball { fill: white }
.ball circle { scale: var(--ball-scale, 1) }
.ball-shadow { fill: #0005 }
