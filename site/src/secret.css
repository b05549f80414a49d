.link { place-self: center; color: var(--quiet); font-size: 0.85rem; text-decoration: underline }

.loans { display: grid; grid-template-columns: repeat(auto-fit, minmax(8rem, 1fr)); gap: 0.5rem }
.loans button { border-color: var(--swing); color: var(--swing) }
