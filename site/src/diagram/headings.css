.headings { position: relative; height: 2.5rem }

.heading {
  position: absolute;
  inset-block: 0;
  display: grid;
  place-content: center;
  grid-template-columns: minmax(0, 1fr);
  gap: 0;
  padding: 0 2px;
  border-radius: 6px 6px 0 0;
  line-height: 1.2;
  text-align: center;
  outline-offset: -2px;
}

.heading small {
  overflow: hidden;
  color: var(--muted-foreground);
  font: 0.75rem / 1.2 var(--mono);
  letter-spacing: -0.03em;
  text-overflow: ellipsis;
  white-space: nowrap;
}

.heading:hover, .heading[aria-pressed="true"] { background: var(--muted) }
.heading.jammed :is(b, small) { color: var(--jam) }

@media (width < 40rem) {
  .heading { padding: 0 }
  .heading small { font: 0.6875rem / 1.2 var(--font-sans) }
}
