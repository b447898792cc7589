form { position: relative; display: block; flex: 1 1 16rem; max-width: none }

input { width: 100%; font: 600 1rem var(--mono) }

p:not(:empty) {
  position: absolute;
  z-index: 3;
  top: calc(100% + 0.25rem);
  padding: 0.25rem 0.625rem;
  border-radius: 6px;
  background: var(--jam);
  color: var(--card);
  font-size: 0.875rem;
  pointer-events: none;
}
