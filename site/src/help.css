.help { width: min(42rem, 100vw - 2rem); max-width: none }

h2 { outline: none }

.terms { display: grid; grid-template-columns: auto 1fr; gap: 0.5rem 1rem; margin-block: 1rem }
.terms dt { margin: 0; color: var(--primary-text); font-weight: 700; white-space: pre }
.terms dd { margin: 0 }

footer { display: flex; justify-content: end; margin-top: 1rem }
