.title { fill: var(--hue); font-size: 18px; font-weight: 700 }
.title tspan { fill: var(--steel); font-size: 14px; font-weight: 500 }

.part { fill: #8a6f4a; stroke: #c7a774 }
.barrel { fill: var(--shade); stroke: var(--steel); stroke-width: 2 }
.pressure { fill: var(--air); opacity: 0.3 }
.rod { fill: #dbe5ee }
.piston { fill: var(--hue) }
.tool { fill: var(--steel); stroke: var(--card); stroke-width: 0.5 }
.flutes { stroke: var(--shade); stroke-width: 1.5 }

.roller :is(line, circle) { fill: var(--face); stroke: var(--hue); stroke-width: 1.5 }

.phantom :is(rect, path) { fill: none; stroke: var(--early); stroke-width: 1.25; stroke-dasharray: 3 2 }
.phantom text { fill: var(--early); font-size: 13px }
