.build-sheet {
  --paper: var(--card);
  width: min(52rem, 100vw - 2rem);
  max-width: none;
  padding-top: 0;
  background: var(--paper);
  font-size: 0.9375rem;
}

/* A sheet can be many screens long, so its buttons stay in reach. */
header {
  position: sticky;
  top: 0;
  z-index: 3;
  display: flex;
  align-items: center;
  gap: 0.5rem;
  margin: 0;
  padding-block: 0.75rem;
  border-bottom: 1px solid var(--border);
  background: var(--paper);
}

header h2 { margin: 0 auto 0 0; outline: none }

section { margin-top: 1.25rem }
h3 { margin: 0 0 0.375rem; font-size: 1rem }
h4 { margin: 0; font-size: 0.875rem }
p { margin: 0.375rem 0 }
ul, ol { margin: 0; padding: 0; list-style: none }
li { margin: 0 }

.faults { --list-height: none }
.faults :global(h2) { margin: 0 0 0.5rem; font-size: 1rem }
.faults :global(.fault) { padding-top: 0.5rem }
.faults :global(button) { display: none }

.notation { font: 700 1.125rem / 1.4 var(--mono) }
.key { color: var(--muted-foreground); font-size: 0.875rem }

.items { display: flex; flex-wrap: wrap; gap: 0.25rem; margin-block: 0.375rem }
.items li { padding: 0.125rem 0.5rem; border: 1px solid var(--border); border-radius: 6px }

.runs { columns: 14.5rem; column-gap: 1rem; margin-top: 0.75rem }
.run { padding-bottom: 0.625rem }
.run:not(.first), .run li { break-inside: avoid }
.run li { font: 0.875rem / 1.6 var(--mono); white-space: nowrap }
.run li b { display: inline-block; width: 4ch; color: var(--muted-foreground); font-weight: 400; text-align: right }

/* A data table reaches into the padding round it, and on paper there is none. */
.build-sheet :global(.data-table) { margin-inline: 0; padding-inline: 0 }
.build-sheet :global(:is(th, td)) { height: auto; padding: 0.25rem 0.375rem; white-space: normal }
.parts :global(:is(th, td):first-child) { width: 3.5rem }
.build-sheet :global(tr) { height: auto; --row-background: transparent }

@media screen and (width < 40rem) {
  .build-sheet {
    width: 100%;
    height: 100dvh;
    max-height: none;
    margin: 0;
    padding-inline: 0.75rem;
    border: 0;
    border-radius: 0;
  }
}

/* The look prints an open dialog in place of the page, in its light colors. */
@media print {
  .build-sheet { --paper: white; --muted-foreground: #333; --border: #aaa; width: auto; padding: 0; font-size: 10pt }

  section { margin-top: 0.75rem }
  header { position: static; padding-block: 0 0.375rem }
  header button { display: none }

  h3, h4, h3 + .key { break-after: avoid }
  p, .parts, .at-rest, .checks, .faults :global(.fault) { break-inside: avoid }
  .faults :global(.fault) { border: 1px solid var(--border); background: none }

  .runs { columns: 13rem }
  .run li { font-size: 9pt }
}
