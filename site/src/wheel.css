.wheel { position: relative; width: 100%; aspect-ratio: 1; }
canvas { position: absolute; inset: 0; width: 100%; height: 100%; }
