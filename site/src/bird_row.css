/* Each list gives its rows their columns and padding. */
.bird-row {
  --tone: hsl(var(--hue) 95% 70%);
  display: grid;
  gap: 0 0.75rem;
  width: 100%;
  border-radius: var(--radius);
  line-height: 1.3;
  text-align: start;
}

.bird-row:hover { background: #121828; }
.bird-row[aria-pressed="true"] { background: hsl(var(--hue) 70% 50% / 0.16); }
.bird-row[aria-pressed="true"] .name { color: var(--tone); }

/* The feather. */
.bird-row::before {
  content: "";
  width: 0.8rem;
  height: 1.3rem;
  border-radius: 100% 0;
  background: var(--border);
}

.on-wheel::before { background: linear-gradient(30deg, hsl(calc(var(--hue) - 25) 90% 40%), var(--tone)); }

.name { font-weight: 600; overflow-wrap: anywhere; }
