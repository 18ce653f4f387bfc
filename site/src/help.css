.help { width: min(36rem, 100vw - 2rem); max-width: none; }
h2 { margin: 0; outline: none; }
p { margin: 0.5rem 0 1rem; color: var(--muted-foreground); }
.shapes { display: flex; flex-wrap: wrap; gap: 0.75rem; outline: none; scroll-margin: 6rem; }
pre { flex: 1 1 11rem; margin: 0; }
