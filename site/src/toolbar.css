.toolbar { --gap: 0.25rem; margin-left: auto }
.toolbar > :global(button:first-child) { border: 1px solid var(--border); background: var(--card) }

.example { display: grid; padding-block: 0.25rem; line-height: 1.3 }
.example small { color: var(--muted-foreground) }
