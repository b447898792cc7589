.caption {
  display: flex;
  align-items: center;
  justify-content: space-between;
  gap: 0.75rem;
  min-height: 2.25rem;
  margin-top: 0.5rem;
  padding: 0.25rem 0.25rem 0.25rem 0.75rem;
  border-radius: 8px;
  background: var(--shade);
  font-size: 0.875rem;
}

/* If the drawing runs on below the fold, the caption waits at the foot of the window. */
@media (width >= 64rem) {
  .caption { position: sticky; bottom: 0.25rem }
}

.stalled { background: #4a1d22 }

button { flex: none; background: #ffe3e0; color: #4a1d22 }
