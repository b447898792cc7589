.signal, .arrow, .switch { position: absolute; pointer-events: none }

.signal { height: 5px; background: var(--hue); opacity: 0.35 }
.signal.brief { border-radius: 0 3px 3px 0 }
.signal.jammed { background: var(--jam); opacity: 1 }

.arrow { border-left: 1px solid var(--muted-foreground) }
.arrow.up { scale: 1 -1 }

.arrow::after {
  content: "";
  position: absolute;
  bottom: 1px;
  left: -4px;
  border: 3.5px solid transparent;
  border-top: 8px solid var(--muted-foreground);
  border-bottom: 0;
}

.switch {
  z-index: 1;
  translate: -50% -50%;
  padding: 0 3px;
  border: 1.5px solid var(--hue);
  border-radius: 4px;
  background: var(--card);
  color: var(--hue);
  font: 700 0.6875rem / 1.25 var(--mono);
}
