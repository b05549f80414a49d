h2 { outline: none }
ol { display: grid; gap: 0.5rem; margin: 0; padding-left: 1.3rem }
b { color: var(--gold) }
