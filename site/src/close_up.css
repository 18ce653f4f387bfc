.close-up { position: relative; display: grid; padding: 0.7rem 0.75rem; margin-inline: -0.75rem; border-radius: var(--radius); background: var(--card); }
h2 { margin: 0 0 0.15rem; }

/* The counts take more lines on some days, so they go below the row of days. */
[role="status"] { grid-area: 1 / 1 / 4; display: grid; grid-template-rows: subgrid; }
p { grid-row: 3; margin: 0.5rem 0 0; color: var(--muted-foreground); overflow-wrap: anywhere; }
.change { position: absolute; top: 0.55rem; right: 0.75rem; }

ol { grid-area: 2 / 1; display: flex; gap: 2px; margin: 0.5rem 0 0; padding: 0; list-style: none; }
li { flex: 1; min-width: 0; margin: 0; }

li button {
  display: grid;
  justify-items: center;
  width: 100%;
  min-width: 0;
  padding: 2px 0;
  border: 1px solid transparent;
  border-radius: 6px;
  background: #171f33;
  color: var(--muted-foreground);
}

li button :global(svg) { width: 100%; height: 2.6rem; }
li button.unwatched { border: 1px dashed #38425c; background: none; }
li button:hover { border-color: #5b6888; }
li button[aria-pressed="true"] { border-color: white; color: white; }
