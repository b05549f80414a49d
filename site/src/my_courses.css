h2 { outline: none }
.badge { margin: 0 }
b { color: var(--gold) }

.courses { --border: var(--line); max-height: 50dvh; background: none }
.courses :global(table) { width: 100%; min-width: 0 }
.courses :global(:is(th, td)) { padding-inline: 0.3rem 0; text-align: left }
.courses :global(th) { width: 21%; background: var(--rough) }
.courses :global(th:nth-child(n + 3)) { width: 29% }
.courses :global(tr) { --row-background: var(--rough) }
.courses :global(tr:has(:hover, [aria-current])) { --row-background: var(--rough-lit) }

/* The mark goes under the total, and the row stays as tall as it was before its figures came. */
@media (width < 720px) {
  .my-courses { padding-inline: 0.8rem }
  .courses :global(td) { padding-block: 0; line-height: 1.2 }
  .badge { padding: 0 0.25rem; font-size: 0.75rem }
}

form { display: grid; grid-template-columns: auto minmax(0, 1fr) auto; align-items: center; gap: 0.5rem }
form > * { margin: 0 }
form p { grid-column: 1 / -1; color: var(--alarm) }
