svg {
  position: absolute;
  inset: 0;
  width: 100%;
  height: 100%;
  pointer-events: none;
}

.trace {
  fill: none;
  stroke: var(--hue);
  stroke-width: 3;
  stroke-linejoin: round;
  vector-effect: non-scaling-stroke;
  transition: d 200ms;
}

.stroke {
  position: absolute;
  z-index: 1;
  translate: -50% -50%;
  width: 2.5rem;
  height: 1.75rem;
  min-height: 0;
  padding: 0;
  border: 2px solid var(--card);
  border-radius: 1rem;
  background: var(--hue);
  color: var(--card);
  font: 700 0.875rem var(--mono);
  box-shadow: 0 1px 4px rgb(0 0 0 / 0.35);
  cursor: grab;
  touch-action: none;
  user-select: none;
  transition: left 200ms, scale 120ms;
}

.stroke.jammed { box-shadow: 0 0 0 2.5px var(--jam) }

.stroke.jammed::after {
  content: "!";
  position: absolute;
  top: -0.875rem;
  left: calc(50% - 0.5rem);
  width: 1rem;
  border-radius: 50%;
  background: var(--jam);
  font: 700 0.75rem / 1rem var(--font-sans);
}

.stroke:hover { scale: 1.1 }
.stroke.held { z-index: 2; scale: 1.2; cursor: grabbing }
.stroke.held, .trace.held { transition: none }

.target {
  position: absolute;
  inset-block: 0;
  min-width: 4px;
  translate: -50%;
  border-radius: 2px;
  background: var(--hue);
}

.target.shared { opacity: 0.16 }

@media (width < 40rem) {
  .stroke { width: 1.875rem; height: 1.5rem; font-size: 0.75rem }

  /* A finger gets more to aim at than it can see. */
  .stroke::before { content: ""; position: absolute; inset: -0.625rem }
}

@media (prefers-reduced-motion: reduce) {
  .trace, .stroke { transition: none }
}
