.shuttle { --pipe: var(--signal) }

rect { fill: var(--shade); stroke: var(--steel); stroke-width: 1.5 }
.live rect { fill: color-mix(in srgb, var(--signal, var(--air)) 40%, var(--shade)) }

circle { fill: #dbe5ee }
circle.left { translate: -10px }
circle.right { translate: 10px }

text { fill: var(--steel); font: 600 14px var(--mono); text-anchor: middle }
.live text { fill: var(--signal, var(--air)) }

@media (prefers-reduced-motion: no-preference) {
  circle { transition: translate 150ms }
}
