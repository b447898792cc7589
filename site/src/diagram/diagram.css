.sheet {
  display: grid;
  grid-template-columns: auto minmax(0, 1fr);
  align-items: end;
}

#timeline { overflow: auto hidden }

#plot, .steps { position: relative }

.steps { min-width: calc(var(--steps) * 4.25rem) }

@media (width < 40rem) {
  .steps { min-width: calc(var(--steps) * 2.875rem) }
}

/* The groups' labels go in this padding. */
.steps.grouped { padding-top: 1.25rem }

.signals { transition: opacity 150ms }
.signals.faded { opacity: 0.15 }

.cursor { position: absolute; inset-block: 0; width: 3px; translate: -50%; background: var(--foreground) }
.cursor.stalled { background: var(--jam) }

.border, .level { position: absolute }
.border { inset-block: 0; border-left: 1px solid var(--border) }
.level { inset-inline: 0; border-top: 1px dotted var(--border) }

footer {
  display: flex;
  flex-wrap: wrap;
  justify-content: space-between;
  gap: 0 1rem;
  padding-top: 0.375rem;
  color: var(--muted-foreground);
  font-size: 0.8125rem;
}

.hint b { color: var(--foreground); font-family: var(--mono); line-height: 1 }

.legend, .bar { display: flex; align-items: center }
.legend { gap: 1rem }
.bar { gap: 0.375rem }
.bar::before { content: ""; width: 1.25rem; height: 5px; background: var(--primary-text); opacity: 0.35 }
.bar.jammed::before { background: var(--jam); opacity: 1 }
