svg { display: block; margin-block: 0.75rem; break-inside: avoid }

text { fill: var(--foreground); font-size: 12px; text-anchor: middle; dominant-baseline: central }
.step { font-size: 13px; font-weight: 700 }
.label { fill: var(--muted-foreground); text-anchor: start }
.label.end { text-anchor: end }
.letter { fill: var(--hue); font-size: 16px; font-weight: 700; text-anchor: start }

.border { stroke: var(--border) }
.border.cut { stroke: var(--muted-foreground); stroke-width: 1.5 }
.path { stroke: var(--hue); stroke-width: 2.5; stroke-linecap: round }

/* The outline clears the line from behind a stroke's name. */
.move {
  fill: var(--hue);
  stroke: var(--paper);
  stroke-width: 6;
  stroke-linejoin: round;
  paint-order: stroke;
  font: 700 13px var(--mono);
}
