@import "stet/look";

@palette { color: #2f8f57 }

:root {
  --font-heading: "Iowan Old Style", "Palatino Linotype", Palatino, Georgia, "Liberation Serif", serif;
  --font-size: 15px;
  --radius: 0.6rem;

  --ink: #0c1c15;
  --rough: #142e21;
  --rough-lit: #1d3f2e;
  --line: #3a5a49;
  --quiet: #a3bcab;
  --chalk: #f4f0e1;
  --turf: #2a8450;
  --rail: #e6d9b8;
  --sand: #d9bd7f;
  --gold: #ffd45e;
  --alarm: #ff7b72;
  --lost: #4a1f1c;
}

html, body { background: var(--ink); color: var(--chalk) }
.game :is(h1, h2, p) { margin-block: 0 }
dialog { width: 31rem; background: var(--rough); color: var(--chalk) }
dialog h2 { font-size: 1.5rem }

.swing-1 { --swing: #ff9a62 }
.swing-2 { --swing: #74d4ff }
.swing-3 { --swing: #f3a6f7 }

/* A swing's number, wherever it appears. */
.chip {
  display: inline-grid;
  place-content: center;
  flex: none;
  width: 1.65rem;
  height: 1.65rem;
  padding: 0;
  border-radius: 50%;
  background: var(--swing);
  color: var(--ink);
  font-weight: 700;
}

/* A stroke that comes after the ball has dropped. */
.spare { opacity: 0.4; text-decoration: line-through }

/* The green and the wall are as large as the window's height allows, and the page widens to hold
   them. The bag, the gaps and the padding come to 23.5rem. */
.game {
  /* This is 24rem in the usual font, which leaves the play buttons in view in a window 650 high. It's
     in pixels so that the green is over the 350 that README.md promises, whatever the font. */
  --least-green: 384px;

  /* The top bar, the hole's heading, the three rows under the green, and their gaps and padding come
     to a little over 16rem. The rest is to spare. */
  --other-height: 17.5rem;
  --green-width: max(var(--least-green), 100dvh - var(--other-height));
  --wall-width: clamp(19rem, 75dvh - 13rem, 30vw);
  max-width: max(100rem, var(--green-width) + var(--wall-width) + 23.5rem);
  margin: auto;
  padding: 0 1.5rem 1rem;
  color: var(--chalk);
  background: none;
}
h2 { font-family: var(--font-heading); letter-spacing: 0 }

main {
  display: grid;
  grid-template: "bag stage wall" / 17rem minmax(0, var(--green-width)) var(--wall-width);
  justify-content: center;
  gap: 1rem 1.75rem;
}
.bag { grid-area: bag }
.stage { grid-area: stage }
.wall { grid-area: wall }

@media (width >= 1920px) and (height >= 950px) { .game { --least-green: 670px } }

/* All that changes for a tablet is here, since a breakpoint can't be shared among sheets. The bag
   moves under the green, as it also does if a large font leaves no room for it at the side. */
@media (width < 1120px), (width < 64rem) {
  main {
    grid-template:
      "stage wall" "bag bag"
      / minmax(0, var(--green-width)) minmax(19rem, min(38vw, var(--green-width) + 3rem));
  }
  .masthead > p { display: none }

  /* Its controls lie in a row, except on a phone. With `main >`, this outranks bag.css. */
  @media (width >= 720px) {
    main > .bag {
      grid-template: "choices dial map" auto "usage dial map" auto "sliders dial map" 1fr / 1fr 13rem 1fr;
      column-gap: 1.5rem;
      padding-top: 1rem;
      border-top: 1px solid var(--line);
    }
    .bag .choices { grid-area: choices }
    .bag .usage { grid-area: usage }
    .bag .sliders { grid-area: sliders; align-self: start }
    .bag .dial { grid-area: dial }
    .bag .nudge-map { grid-area: map; align-self: start }
  }
}

@media (width < 720px) {
  .game { padding-inline: 0.6rem }
  main { display: flex; flex-direction: column; gap: 0.6rem; max-width: 32rem; margin: auto }
}
