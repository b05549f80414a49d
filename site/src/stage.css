.stage { display: grid; gap: 0.6rem; grid-template-columns: minmax(0, 1fr); align-content: start }

header { display: flex; align-items: baseline; justify-content: space-between }
h2 { font-size: 1.45rem }
h2 small { margin-right: 0.3rem; color: var(--quiet); font: 600 0.95rem var(--font-sans) }
.par { color: var(--quiet); font-weight: 600 }

/* It has room for two lines, so that the buttons under it stay where they are. */
.advice { display: flex; align-items: center; justify-content: center; gap: 0.9rem; height: 2.6rem }
.advice p { line-height: 1.3; text-align: center; text-wrap: balance }
.advice.solved p { color: var(--gold); font: 600 1.15rem/1.1 var(--font-heading) }
.onward { flex: none; border: 0; background: var(--gold); color: var(--ink); font-weight: 700 }

.plays { display: grid; grid-template-columns: repeat(3, 1fr); gap: 0.5rem }
.play {
  height: 2.9rem;
  padding: 0;
  border: 0;
  background: var(--swing);
  color: var(--ink);
  font-weight: 700;
  box-shadow: inset 0 -3px #0003;
}
.play:hover:enabled { filter: brightness(1.1) }
.play:disabled { opacity: 1; background: var(--rough); color: var(--quiet); box-shadow: inset 0 0 0 1px var(--line) }

/* Beside the wall they take two lines, if they'd otherwise run under it. */
@media (width >= 720px) { .play { white-space: normal } }

/* A high-contrast theme takes away the colors that give these their shape. */
@media (forced-colors: active) { .play, .onward { border: 1px solid } }

.record { container-type: inline-size; display: flex; align-items: center; flex-wrap: wrap }
.strokes { display: flex; gap: 0.25rem; margin: 0 auto 0 0; padding: 0; list-style: none }
.strokes li { margin: 0 }
.vacant { background: none; border: 1.5px dashed var(--line) }

@container (width < 31rem) {
  .record :global(svg) { display: none }
  .record button { padding-inline: 0.4rem }
  .strokes { gap: 2px }
}
