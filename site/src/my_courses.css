h2 { outline: none }
b { color: var(--gold) }
.courses { max-height: 50dvh }
