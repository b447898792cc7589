section { --gap: 0.625rem }

section > button { width: 100% }

p { font-size: 0.875rem }

ol { display: grid; gap: 0.25rem; margin: 0; padding: 0; list-style: none }

.group { display: flex; align-items: center; gap: 0.75rem; margin: 0; line-height: 1.3 }

.numeral {
  min-width: 2.5rem;
  border-radius: 6px;
  background: var(--muted);
  line-height: 2.25rem;
  text-align: center;
}

.group[aria-current="true"] .numeral { background: var(--primary); color: var(--primary-foreground) }

.strokes { font: 700 1rem / 1.3 var(--mono) }
.strokes span { color: var(--hue) }

small { color: var(--muted-foreground) }
