.sheet {
  display: grid;
  grid-template-columns: auto minmax(0, 1fr);
  align-items: end;
}

#timeline { overflow: auto hidden }

#plot, .steps { position: relative }

/* The groups' labels go in this padding. */
.steps.grouped { padding-top: 1.25rem }

.name { display: flex; justify-content: space-between }

.scale { position: relative; width: 1.75rem; color: var(--muted-foreground); font-size: 0.6875rem }
.scale span { position: absolute; right: 0.25rem; translate: 0 -50% }
.scale .sign { font-size: 0.625rem }

.signals { transition: opacity 150ms }
.signals.faded { opacity: 0.15 }

.cursor { position: absolute; inset-block: 0; width: 3px; translate: -50%; background: var(--foreground) }
.cursor.stalled { background: var(--jam) }

.border, .level { position: absolute }
.border { inset-block: 0; border-left: 1px solid var(--border) }
.level { inset-inline: 0; border-top: 1px dotted var(--border) }

.hint { padding-top: 0.5rem; color: var(--muted-foreground); font-size: 0.8125rem }
.hint b { color: var(--foreground); font-family: var(--mono); line-height: 1 }
