.legend {
  position: absolute;
  inset: auto 0 1rem;
  display: flex;
  justify-content: space-between;
  color: var(--muted-foreground);
  font-size: 0.78rem;
  pointer-events: none;
}

ul { margin: 0; padding: 0; list-style: none; }
li { display: flex; align-items: center; gap: 0.5rem; height: 1.35rem; margin: 0; }
.swatch { display: flex; }
li svg { width: 0.5rem; height: 1.35rem; }
li circle { translate: 0 -17px; }

/* A key's color has to match its mark on the canvas, so --pearl, --early, --late and --stay come
   from colors.stet. The dashes and today's pointer are plain white in both places. */
.vane { fill: hsl(var(--hue) 95% 62%); }
.shaft { fill: #080b1480; }
circle { fill: var(--pearl); }

i { width: 0.6rem; height: 0.6rem; border-radius: 50%; }
.early { background: var(--early); }
.late { background: var(--late); }
.usual { height: 0; border-top: 1px dashed white; border-radius: 0; }
.reach { height: 3px; border-radius: 0; }
.shade { border-radius: 0; background: var(--stay); }
.sure { background: var(--pearl); }
.unsure { border: solid var(--pearl); border-width: 2px 2px 0 0; border-radius: 0; rotate: 45deg; scale: 0.8; }
.today { border-radius: 0; background: white; clip-path: polygon(0 0, 100% 0, 50% 100%); }

/* In one column, this key would cover the wheel. */
.stays { display: flex; flex-wrap: wrap; place-content: end; column-gap: 0.7rem; max-width: 13rem; }
.legend:has(.stays) { align-items: end; }
.stays li { justify-content: end; gap: 0.35rem; }
.stays li:first-child { flex-basis: 100%; }

@media (max-width: 62rem) {
  .legend { position: static; }
  .legend:has(.stays) { flex-wrap: wrap; }
  .stays { justify-content: start; max-width: 22rem; }
  .stays li:first-child { flex-basis: auto; }
}

/* The marks keep the wheel's colors and its dark ground, in the close-up too. */
@media (forced-colors: active) {
  svg { forced-color-adjust: none; background: var(--plate); }
  .early, .late, .shade, .sure { forced-color-adjust: none; box-shadow: 0 0 0 2px var(--plate); }
  .today { background: CanvasText; }
}
