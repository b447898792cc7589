.jammed { --signal: var(--jam) }

.name { fill: var(--hue); font-size: 15px; font-weight: 700 }

.housing { fill: var(--shade); stroke: var(--signal, var(--idle)); stroke-width: 2 }

.pilot rect { fill: var(--signal, var(--air)); opacity: 0 }
.pilot.live rect { opacity: 0.55 }
.pilot text { fill: var(--steel); font: 600 13px var(--mono); text-anchor: middle }
.pilot.live text { fill: var(--signal, var(--air)) }

.spool { translate: -22px }
.spool.out { translate: 22px }
.spool rect { fill: #1b3852; stroke: var(--steel); stroke-width: 1.5 }
.spool path { fill: none; stroke: var(--steel); stroke-width: 1.5; stroke-linejoin: round }
.spool path.live { stroke: var(--air); stroke-width: 2 }

@media (prefers-reduced-motion: no-preference) {
  .spool { transition: translate 150ms }
  .jammed .shaker { animation: strain 120ms linear 8 }
}

@keyframes strain {
  25% { translate: -2px }
  75% { translate: 2px }
}
