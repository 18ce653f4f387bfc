/* Its lean mustn't change how far anything scrolls. */
.wheel {
  container-type: inline-size;
  contain: layout;
  position: relative;
  width: 100%;
  min-width: var(--least-wheel);
  aspect-ratio: 1;
  border-radius: 50%;
  cursor: crosshair;
  touch-action: pinch-zoom;
  user-select: none;
}

.plate {
  position: absolute;
  inset: 0;
  border-radius: 50%;
  background: radial-gradient(closest-side, #111828, var(--plate) 30%, var(--plate) 90%, transparent);
  transform: perspective(var(--eye)) rotate3d(var(--axis-x), var(--axis-y), 0, var(--lean));
  pointer-events: none;
}

canvas { position: absolute; inset: 0; width: 100%; height: 100%; }

.marker {
  position: absolute;
  aspect-ratio: 1;
  border: 2px solid white;
  border-radius: 50%;
  box-shadow: inset 0 0 0 1px #080b14;
  translate: -50% -50%;
  scroll-margin: 2rem;
}

/* Forced colors don't reach into a canvas, so what's painted there keeps its dark ground. */
@media (forced-colors: active) {
  .plate { forced-color-adjust: none; background: var(--plate); color: white; }
}
