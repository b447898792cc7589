.title { fill: var(--steel); font-size: 14px }

.cell rect { fill: var(--shade); stroke: var(--steel); stroke-width: 1.5 }
.cell circle { fill: var(--idle) }

.cell text {
  fill: var(--steel);
  font-size: 17px;
  font-weight: 700;
  text-anchor: middle;
  dominant-baseline: central;
}

.cell.live :is(rect, circle) { fill: var(--air) }
.cell.live text { fill: var(--shade) }
