/* Its height is fixed, so that nothing moves when what it says changes. */
.best-round { display: flex; align-items: center; gap: 0.6rem; height: 1.9rem; margin-block: -0.3rem; white-space: nowrap }
b { color: var(--gold); font: 700 1.15rem var(--font-heading) }
.none { color: var(--quiet) }

/* It takes two lines if there's no room for one. */
.badge { flex: 0 1 auto; padding: 2px 6px; font-size: 12px; line-height: 1.1; text-align: center; white-space: normal }

button { flex: none; margin-left: auto; padding-inline: 0.6rem; border: 1px solid var(--line); background: none }
button:hover:enabled { background: #fff1 }

@media (width < 720px) { .best-round { order: -1; margin-bottom: 0 } }
