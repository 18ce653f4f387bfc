.legend {
  position: absolute;
  inset: auto 0 1rem;
  display: flex;
  justify-content: space-between;
  color: var(--muted-foreground);
  font-size: 0.78rem;
  pointer-events: none;
}

ul { margin: 0; padding: 0; list-style: none; }
li { display: flex; align-items: center; gap: 0.5rem; height: 1.35rem; margin: 0; }
.swatch { display: flex; }
li svg { width: 0.5rem; height: 1.35rem; }
li circle { translate: 0 -17px; }

.vane { fill: hsl(var(--hue) 95% 62%); }
.shaft { fill: #080b1480; }
circle { fill: #cfd8e6; }

i { width: 0.6rem; height: 0.6rem; border-radius: 50%; }
.early { background: var(--early); }
.late { background: var(--late); }
.usual { height: 0; border-top: 1px dashed white; border-radius: 0; }

@media (max-width: 62rem) {
  .legend { position: static; }
}
