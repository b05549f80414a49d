.notice { display: flex; align-items: center; gap: 1rem; width: fit-content; margin: 0 auto 0.6rem; padding-block: 0.25rem }
button { flex: none }
