.toolbar { --gap: 0.25rem; margin-left: auto }
.toolbar > :global(.opener) { border: 1px solid var(--border); background: var(--card) }

.choice { display: grid; max-width: 19rem; padding-block: 0.25rem; line-height: 1.3; white-space: normal }
.choice small { color: var(--muted-foreground) }

/* This keeps the buttons in one row on a small phone. */
@media (width < 40rem) {
  .toolbar > :global(.opener) { gap: 0.125rem; padding-inline: 0.5rem }
}
