.row-label { display: flex; align-items: start; justify-content: space-between }

.name { gap: 0.375rem; margin: 10px 0 0 -0.375rem; padding-inline: 0.375rem }
.name b { color: var(--hue); font-size: 1.125rem }

@media (width < 40rem) {
  .name { gap: 0; padding-right: 0 }
}

.scale { position: relative; width: 1.5rem; color: var(--muted-foreground); font-size: 0.6875rem }
.scale span { position: absolute; right: 0.25rem; translate: 0 -50% }
.scale .sign { font-size: 0.625rem }
