.code { color: var(--hue, inherit); font-family: var(--mono); white-space: nowrap }
.jammed { color: var(--jam) }

section :global(tr) { --row-background: var(--card) }
