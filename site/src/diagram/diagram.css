.sheet {
  display: grid;
  grid-template-columns: auto minmax(0, 1fr);
  align-items: end;
}

#timeline { overflow: auto hidden }

#plot, .headings { position: relative }

.headings { height: 2.75rem }

.heading { position: absolute; inset-block: 0; text-align: center }

.border, .level { position: absolute }
.border { inset-block: 0; border-left: 1px solid var(--border) }
.level { inset-inline: 0; border-top: 1px dotted var(--border) }

.hint { padding-top: 0.5rem; color: var(--muted-foreground); font-size: 0.8125rem }
.hint b { color: var(--foreground); font-family: var(--mono); line-height: 1 }
