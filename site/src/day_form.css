h2, p { margin: 0; }
.lines { display: grid; gap: 0.4rem; max-height: 40dvh; margin: -4px; padding: 4px; overflow-y: auto; }
.line { display: grid; grid-template-columns: minmax(0, 1fr) 6rem; align-items: center; gap: 0.75rem; }
.line > * { grid-column: auto; min-width: 0; }
.line span { overflow-wrap: anywhere; }
.link { justify-self: start; align-self: start; }
