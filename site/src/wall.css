.wall { display: grid; gap: 0.7rem; align-content: start }

.totals { display: grid; grid-template-columns: repeat(3, 1fr); gap: 0.5rem; margin: 0; text-align: center }
.totals div { display: grid }
dt { color: var(--quiet); font-size: 0.8rem; font-weight: 600; letter-spacing: 0.06em; text-transform: uppercase }
dd { margin: 0; font: 700 1.9rem/1.15 var(--font-heading) }
dd small { color: var(--quiet); font-size: 1rem; font-weight: 400 }

ol { display: grid; grid-template-columns: repeat(3, minmax(0, 1fr)); gap: 0.5rem; margin: 0; padding: 0; list-style: none }
li { margin: 0 }

.miniature {
  --trail-width: 20;
  --ball-scale: 2;
  position: relative;
  display: grid;
  grid-template-columns: minmax(0, 1fr);
  justify-items: stretch;
  gap: 0.2rem;
  width: 100%;
  padding: 0.35rem 0.4rem 0.4rem;
  border-radius: 0.7rem;
  background: var(--rough);
  color: var(--chalk);
  transition: background 0.2s;
}
.miniature:hover { background: var(--rough-lit) }
.miniature[aria-current] { box-shadow: 0 0 0 2px var(--chalk) }

.heading { display: flex; align-items: baseline; gap: 0.3rem; padding-left: 0.1rem }
.heading span { color: var(--quiet); font-size: 0.78rem }

.picture { position: relative; opacity: 0.55; transition: opacity 0.2s }
.solved .picture, .lost .picture, [aria-current] .picture { opacity: 1 }

/* Keep `pointer-events: none`. The mowing stripes reach far outside the picture, and though a mask
   hides them there, they'd take the presses that are meant for the page's controls. */
.picture svg { display: block; width: 100%; height: auto; overflow: visible; pointer-events: none }
.action { position: absolute; inset: 0; will-change: transform }

.footing { display: flex; justify-content: center; gap: 2px; height: 1rem }
.number {
  flex: 0 1 1rem;
  border-radius: 0.5rem;
  background: var(--swing);
  color: var(--ink);
  font: 700 0.72rem/1rem var(--font-sans);
  text-align: center;
}

.mark {
  position: absolute;
  top: 0.35rem;
  right: 0.3rem;
  display: flex;
  align-items: center;
  gap: 0.1rem;
  padding: 0 0.3rem 0 0.2rem;
  border-radius: 1rem;
  background: var(--gold);
  color: var(--ink);
  font: 700 0.82rem/1.25rem var(--font-sans);
}

.lost, .lost:hover { background: var(--lost) }
.lost .mark { background: var(--alarm) }
.lost .heading span { display: none }

.news { display: grid; place-content: center; min-height: 3rem; color: var(--quiet); line-height: 1.35; text-align: center }
.news.complete { color: var(--gold); font: 600 1.15rem/1.3 var(--font-heading) }
.news span + span { color: var(--quiet); font: 0.85rem var(--font-sans) }
.news.losses { color: var(--alarm); font-weight: 600 }

ol.complete .miniature:not([aria-current]) { box-shadow: 0 0 0 1.5px var(--gold) }
@keyframes cheer { 40% { translate: 0 -0.7rem; scale: 1.06 } }
@media (prefers-reduced-motion: no-preference) { ol.complete li { animation: cheer 0.6s 2 } }

/* On a phone, the wall is a strip that stays in view while a swing is adjusted further down. */
@media (width < 720px) {
  .wall { display: contents }
  .totals, ol, .news { order: -1 }
  .totals { display: flex; justify-content: space-between }
  .totals div { display: flex; align-items: baseline; gap: 0.4rem }
  dd { font-size: 1.3rem }

  ol {
    position: sticky;
    top: 0;
    z-index: 1;
    grid-template-columns: repeat(9, minmax(0, 1fr));
    gap: 3px;
    margin: -0.3rem -0.6rem;
    padding: 0.3rem;
    background: var(--ink);
  }
  .miniature { --trail-width: 36; gap: 0; padding: 2px; border-radius: 0.4rem }
  .heading { font-size: 0.8rem; line-height: 1.1rem }
  .heading span, .footing, .mark span, .solved .mark :global(svg) { display: none }
  .mark { top: 2px; right: 2px; padding: 0 0.28rem; font-size: 0.72rem; line-height: 1rem }
  .lost .mark { padding: 0.1rem }
  /* It keeps to one line, so that the green can't move under a finger that's dragging. */
  .news, .news.complete { min-height: 0; font-size: min(0.9rem, 3.4vw); line-height: 1.2rem; white-space: nowrap }
  .news span + span { display: none }
}
