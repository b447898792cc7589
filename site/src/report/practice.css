.practice { width: min(44rem, 100vw - 2rem); max-width: none }

ol {
  display: flex;
  flex-wrap: wrap;
  justify-content: center;
  gap: 0.75rem 0;
  margin: 1.25rem 0;
  padding: 0;
  list-style: none;
}

li { display: flex; align-items: center; margin: 0 }

.cut { height: 3rem; margin-inline: 0.25rem; border: 1px dashed var(--border); color: var(--muted-foreground) }
.cut :global(svg) { rotate: 90deg }
.cut[aria-pressed="true"] { border-style: solid; background: var(--primary); color: var(--primary-foreground) }

.step { padding: 0.375rem 0.5rem; border-radius: 6px; font: 700 1.25rem var(--mono) }

.mark { min-height: 3.75rem; padding: 0.5rem 0.75rem; align-content: center; border-radius: 8px }

.clashing, .mark {
  --tone: var(--jam);
  background: color-mix(in srgb, var(--tone) 10%, transparent);
  color: var(--tone);
}

.mark.sound { --tone: var(--clear) }

footer { display: flex; justify-content: end; gap: 0.5rem; margin-top: 1rem }
