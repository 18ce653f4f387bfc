.hold { position: absolute; top: 1.5rem; right: 0; color: var(--muted-foreground); }
