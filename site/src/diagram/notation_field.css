form { display: block; flex: 1 1 16rem; max-width: none }

input { width: 100%; font: 600 1rem var(--mono) }

p { color: var(--jam); font-size: 0.875rem }
p:not(:empty) { padding-top: 0.25rem }
