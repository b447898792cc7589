.line text {
  fill: var(--steel);
  font: 600 13px var(--font-sans);
  text-anchor: end;
  dominant-baseline: central;
}

.line.live text { fill: var(--air) }

.joint { fill: var(--idle) }
.joint.live { fill: var(--air) }

/* A signal that is getting through to its valve is drawn flowing. */
.calling .pipe { --pipe: var(--signal); stroke-dasharray: 8 4 }

@media (prefers-reduced-motion: no-preference) {
  .calling .pipe { animation: flow 500ms linear infinite }
}

@keyframes flow {
  to { stroke-dashoffset: -12 }
}
