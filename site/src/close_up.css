.close-up { position: relative; padding: 0.7rem 0.75rem; margin-inline: -0.75rem; border-radius: var(--radius); background: var(--card); }
h2, p { margin: 0 0 0.15rem; }
p { color: var(--muted-foreground); overflow-wrap: anywhere; }
.change { position: absolute; top: 0.55rem; right: 0.75rem; }

ol { display: flex; gap: 2px; margin: 0.5rem 0 0; padding: 0; list-style: none; }
li { flex: 1; min-width: 0; margin: 0; }

li button {
  display: grid;
  justify-items: center;
  width: 100%;
  min-width: 0;
  padding: 2px 0;
  border: 1px solid transparent;
  border-radius: 6px;
  background: #171f33;
  color: var(--muted-foreground);
}

li button :global(svg) { width: 100%; height: 2.6rem; }
li button.unwatched { border: 1px dashed #38425c; background: none; }
li button:hover { border-color: #5b6888; }
li button[aria-pressed="true"] { border-color: white; color: white; }
