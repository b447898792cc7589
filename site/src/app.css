.page { max-width: 96rem; margin-inline: auto; padding: 0.75rem 1rem 2rem }

.top { display: flex; flex-wrap: wrap; align-items: center; gap: 0.5rem 0.75rem; margin-bottom: 0.75rem }
.top h1 { margin: 0; font-size: 1.125rem; line-height: 1.25 }
.top p { margin: 0; font-size: 0.8125rem }

main { display: grid; grid-template-columns: minmax(0, 1fr) 21rem; gap: 0.75rem; align-items: start }

.column { display: grid; grid-template-columns: minmax(0, 1fr); gap: 0.75rem }

@media (width < 64rem) {
  main { grid-template-columns: minmax(0, 1fr) }
}
