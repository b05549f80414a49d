.link { place-self: center; color: var(--quiet); font-size: 0.85rem; text-decoration: underline }

.caution { color: var(--gold) }

.loans { display: grid; grid-template-columns: repeat(auto-fit, minmax(8rem, 1fr)); gap: 0.5rem }
.loans button, .whole { border: 1px solid var(--swing, var(--line)); background: none; color: var(--swing, inherit) }
.loans button:hover, .whole:hover { background: #fff1 }
.loans b { color: var(--swing); text-align: center }
