label { font-weight: 400; color: var(--muted-foreground); }
label strong { color: var(--foreground); font-variant-numeric: tabular-nums; }
input { width: 100%; }

.seasons { margin: 0.5rem -0.75rem 0; padding: 0; list-style: none; }

.season {
  --tone: hsl(var(--hue) 95% 70%);
  display: grid;
  grid-template-columns: auto minmax(0, 1fr) auto;
  gap: 0 0.75rem;
  width: 100%;
  padding: 0.35rem 0.75rem;
  border-radius: var(--radius);
  line-height: 1.3;
  text-align: start;
}

.season:hover { background: #121828; }
.season[aria-pressed="true"] { background: hsl(var(--hue) 70% 50% / 0.16); }
.season[aria-pressed="true"] .name { color: var(--tone); }

.season::before {
  content: "";
  grid-row: span 2;
  align-self: center;
  width: 0.8rem;
  height: 1.3rem;
  border-radius: 100% 0;
  background: linear-gradient(30deg, hsl(calc(var(--hue) - 25) 90% 40%), var(--tone));
}

.name { font-weight: 600; overflow-wrap: anywhere; }
.dates, .length { text-align: end; font-variant-numeric: tabular-nums; }
small { color: var(--muted-foreground); }
