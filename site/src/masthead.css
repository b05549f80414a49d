.masthead { display: flex; flex-wrap: wrap; align-items: center; gap: 0 0.25rem; min-height: 3.75rem }

h1 { font-size: 1.6rem; letter-spacing: 0 }
h1 em { color: var(--gold); font-weight: 400 }
p { margin-left: 1rem; padding-top: 0.3rem; color: var(--quiet) }

nav { margin-left: auto; display: flex; align-items: center; font-weight: 600; white-space: nowrap }
.name { padding-inline: 0.25rem; color: inherit; font: inherit; text-decoration: underline dotted; text-underline-offset: 0.25em }

@media (width < 720px) {
  .masthead { max-width: 32rem; margin: auto; padding-top: 0.5rem }
  h1 { width: 100%; font-size: 1.4rem; text-align: center }
  nav { margin: 0 auto 0 0 }
}
