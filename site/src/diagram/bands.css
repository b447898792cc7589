.band {
  position: absolute;
  inset-block: 0;
  padding-inline: 1px;
  border-radius: 6px 6px 0 0;
  background: color-mix(in srgb, var(--tint) 7%, transparent);
  --tint: light-dark(#0b6aa2, #2b7fb5);
}

.band.odd { --tint: light-dark(#5b6472, #6b7585) }

b {
  display: block;
  border-radius: 6px 6px 0 0;
  background: var(--tint);
  color: white;
  font-size: 0.75rem;
  font-weight: 600;
  line-height: 1.25rem;
  text-align: center;
  white-space: nowrap;
}
