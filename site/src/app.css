.page { max-width: 96rem; margin-inline: auto; padding: 0.75rem 1rem 2rem }

.top { display: flex; flex-wrap: wrap; align-items: center; gap: 0.5rem 0.75rem; margin-bottom: 0.75rem }
.top h1 { margin: 0; font-size: 1.125rem; line-height: 1.25 }
.top p { margin: 0; font-size: 0.8125rem }

main, main > div { display: grid; grid-template-columns: minmax(0, 1fr); gap: 0.75rem }

@media (width >= 64rem) {
  main {
    grid-template-columns: minmax(0, 1fr) 21rem;
    grid-template-rows: auto auto 1fr;
    grid-template-areas: "diagram findings" "machine cure" "triggers cure";
  }

  /* A machine with many cylinders needs the whole width. */
  main.large { --list-height: 25rem; grid-template-areas: "diagram findings" "machine machine" "triggers cure" }

  .diagram { grid-area: diagram }
  .machine { grid-area: machine }
  .findings { grid-area: findings }
  .cure { grid-area: cure; align-self: start }
  .triggers { grid-area: triggers; align-self: start }
}

/* On a laptop, the list of faults is no taller than the diagram, and the bench takes what is left. */
@media screen and (width >= 64rem) and (height < 60rem) {
  .page { padding-top: 0.375rem }
  .top { margin-bottom: 0.375rem }
  main { row-gap: 0.5rem }
  main :global(.panel) { padding-block: 0.5rem }
  main :global(.panel > header) { margin-bottom: 0.375rem }

  main:not(.large) {
    --rows-height: calc(70px * max(var(--cylinders), 2));
    --list-height: calc(var(--rows-height) + 5rem);
    --bench-height: calc(100dvh - var(--rows-height) - 19.5rem);
  }
}

@media (width < 40rem) {
  .page { padding-inline: 0.375rem }
  .top { padding-inline: 0.375rem }
  .top p { display: none }
}

/* The page would otherwise keep its room on paper, and a wide bench would shrink the sheet. */
@media print {
  .under-sheet { padding: 0 }
  .under-sheet > :is(header, main) { display: none }
}
