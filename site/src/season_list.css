label { font-weight: 400; color: var(--muted-foreground); }
label strong { color: var(--foreground); font-variant-numeric: tabular-nums; }
input { width: 100%; }

.seasons { margin: 0.5rem -0.75rem 0; padding: 0; list-style: none; }

.season { grid-template-columns: auto minmax(0, 1fr) auto; padding: 0.35rem 0.75rem; }
.season::before { grid-row: span 2; align-self: center; }

.dates, .length { text-align: end; font-variant-numeric: tabular-nums; }
small { color: var(--muted-foreground); }
