.nudge-map { display: grid; grid-template-columns: auto minmax(0, 1fr); gap: 0.25rem; margin: 0 }
.faded .cells { opacity: 0.35 }

figcaption { grid-column: 1 / -1; margin: 0 0 0.2rem; color: var(--quiet); font-size: 0.85rem; line-height: 1.3 }
figcaption b { color: var(--chalk) }

.axis { color: var(--quiet); font-size: 0.75rem; line-height: 1.1 }
.strength { writing-mode: vertical-rl; rotate: 180deg; text-align: center; white-space: nowrap }
.aim { grid-column: 2; display: flex; justify-content: space-between }

.cells { display: grid; grid-template-columns: repeat(11, minmax(0, 1fr)); gap: 2px; transition: opacity 0.2s }
.cells > * { aspect-ratio: 1 }
.cell {
  display: grid;
  place-content: center;
  min-height: 0;
  padding: 0;
  border-radius: 4px;
  background: var(--rough);
  color: var(--quiet);
  font-size: 0.75rem;
  font-weight: 600;
}

/* In a large font, the figure's line is taller than its square. */
.cell span { pointer-events: none }

.cell:hover { filter: brightness(1.3) }
.holds { background: #23693f; color: var(--chalk) }
.gains { background: #7cc47f; color: var(--ink) }
.best { background: var(--gold) }
.loses { background: var(--lost); color: #f0b4ae }
.sinks { border-radius: 50%; box-shadow: inset 0 0 0 1.5px var(--chalk) }
.cell[aria-current] { background: var(--swing); color: var(--ink) }
