.jammed { --tone: var(--jam) }
.early { --tone: var(--early) }
.clear { --tone: var(--clear) }

h2 { display: flex; align-items: center; gap: 0.5rem }
h2 span { display: flex; color: var(--tone) }

ul { display: grid; gap: 0.5rem; margin: 0; padding: 0; list-style: none }

p { font-size: 0.875rem }

.fault {
  margin: 0;
  padding: 0.25rem 0.25rem 0.5rem 0.75rem;
  border-radius: 8px;
  background: color-mix(in srgb, var(--tone) 8%, transparent);
}

.fault p { padding-right: 0.5rem }

.heading { display: flex; align-items: center; justify-content: space-between }
.heading h3 { margin: 0; color: var(--tone); font-size: 0.875rem }

/* Beside the diagram, a long list scrolls, so that it doesn't push the machine off the screen. */
@media (width >= 64rem) {
  ul { max-height: var(--list-height, 22rem); overflow-y: auto }
}
