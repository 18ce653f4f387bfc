.controls {
  position: absolute;
  inset: 1.25rem 0 auto;
  z-index: 1;
  display: flex;
  align-items: center;
  justify-content: space-between;
  pointer-events: none;
}

.controls > :global(*) { pointer-events: auto; }
.hold { color: var(--muted-foreground); }
.panel { margin: 0; padding: 0; }
.scrolls { overflow: auto hidden; }

/* A finger has to scroll this wheel. */
.scrolls :global(.wheel) { touch-action: manipulation; }

@media (max-width: 62rem) {
  .controls { position: static; margin-bottom: 0.75rem; }
  .panel { margin-inline: -0.9rem; }
}
