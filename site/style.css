@import "stet/look";

@palette { color: #0b6aa2; gray: cool }

:root {
  --radius: 8px;
  --page: light-dark(#eef1f4, #0b1117);
  --jam: light-dark(#c62828, #ff7b72);
  --early: light-dark(#935a00, #f2bd4b);
  --clear: light-dark(#17753f, #62d394);
  --mono: ui-monospace, "SF Mono", Menlo, Consolas, "DejaVu Sans Mono", monospace;
}

html, body { background: var(--page) }

@media print {
  :root { --page: white }
}

/* Red and amber are kept for faults, so no cylinder has them. */
.cylinder-0 { --hue: light-dark(#1766c2, #6cb2ff) }
.cylinder-1 { --hue: light-dark(#0a7a68, #4fd6b8) }
.cylinder-2 { --hue: light-dark(#7847c9, #bd9bff) }
.cylinder-3 { --hue: light-dark(#5f7300, #bcd65a) }
.cylinder-4 { --hue: light-dark(#ad2f8c, #f590d8) }

.panel {
  min-width: 0;
  padding: 0.875rem 1rem;
  border: 1px solid var(--border);
  border-radius: 12px;
  background: var(--card);
  color: var(--foreground);
}

.panel > header {
  display: flex;
  flex-wrap: wrap;
  align-items: center;
  gap: 0.5rem 1rem;
  margin-bottom: 0.625rem;
}

.panel h2 { margin: 0; font-size: 1rem }
:where(.panel p) { margin: 0 }

@media (width < 40rem) {
  .panel { padding-inline: 0.75rem }
  .panel > header { column-gap: 0.5rem }
}
