.caption {
  margin-top: 0.5rem;
  padding: 0.375rem 0.75rem;
  border-radius: 6px;
  background: var(--shade);
  font-size: 0.875rem;
}

.stalled { background: #4a1d22 }
