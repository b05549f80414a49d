.bag { display: grid; grid-template-columns: minmax(0, 1fr); gap: 0.7rem; align-content: start }

.choices { display: grid; grid-template-columns: repeat(3, 1fr); gap: 0.4rem }
.choice {
  display: grid;
  justify-content: stretch;
  justify-items: center;
  gap: 0;
  padding: 0.4rem 0;
  border-radius: 0.6rem;
  background: var(--rough);
  color: var(--chalk);
  font-variant-numeric: tabular-nums;
}
.choice:hover { background: var(--rough-lit) }
.choice b { color: var(--swing) }
.choice span { font-size: 0.82rem }
.choice[aria-pressed="true"] { box-shadow: 0 0 0 2px var(--swing) }

.usage { color: var(--quiet); font-size: 0.85rem; text-align: center }

.sliders { display: grid; grid-template-columns: auto minmax(0, 1fr) 2.2rem; align-items: center; gap: 0.4rem 0.6rem }
.sliders input { width: 100%; height: 1.5rem; appearance: none; background: none; cursor: pointer }
input::-webkit-slider-runnable-track { height: 4px; border-radius: 2px; background: var(--line) }
input::-moz-range-track { height: 4px; border-radius: 2px; background: var(--line) }
input::-webkit-slider-thumb { appearance: none; width: 18px; height: 18px; margin-top: -7px; border: 0; border-radius: 50%; background: var(--swing); box-shadow: none }
input::-moz-range-thumb { width: 18px; height: 18px; border: 0; border-radius: 50%; background: var(--swing) }
.reading { font-variant-numeric: tabular-nums; font-weight: 600; text-align: right }

/* A high-contrast theme paints over any background but one of its own colors. */
@media (forced-colors: active) { .sliders input { --line: CanvasText; --swing: CanvasText } }
