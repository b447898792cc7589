.bench {
  --card: #10263a;
  --secondary: #1f3d57;
  --muted: #0a1a29;
  --accent: #2a4f6e;
  --air: #5fd4ff;
  --steel: #a9bccd;
  --idle: #46617a;
  --shade: #0a1a29;
  border-color: #24425c;
}

.controls { --gap: 0.375rem }
.controls select { width: auto }
.wiring { margin-left: auto }
#run { min-width: 5.75rem }

@media (width < 40rem) {
  .controls { order: 1; width: 100% }
  .controls :is(button, #run) { flex: 1; min-width: 0; padding-inline: 0.5rem }
}

#bench-window { overflow-x: auto }

@media (prefers-reduced-motion: no-preference) {
  #bench-window { scroll-behavior: smooth }
}

svg { display: block; width: 100%; max-height: var(--bench-height, none); margin-inline: auto }

/* Pipes and the tags of switches look the same wherever on the bench they are drawn. */
:where(svg) :global(.pipe) {
  fill: none;
  stroke: var(--idle);
  stroke-width: 2.5;
  stroke-linejoin: round;
}

:where(svg) :global(.pipe.live) { stroke: var(--pipe, var(--air)) }

svg :global(.tag) { --face: var(--shade); --ink: var(--steel) }
svg :global(.tag.pressed) { --face: var(--hue); --ink: var(--shade) }
svg :global(.tag.start) { --hue: #e8eef4 }
svg :global(.tag rect) { fill: var(--face); stroke: var(--hue); stroke-width: 1.5 }

svg :global(.tag text) {
  fill: var(--ink);
  font: 700 14px var(--mono);
  text-anchor: middle;
  dominant-baseline: central;
}
