h2 { margin: 0; }

/* A long list scrolls, so that the lit bird's table stays near. Half a row shows that it does. */
ul { max-height: 22.7rem; margin: 0.4rem -0.75rem 0; padding: 0; overflow-y: auto; list-style: none; }
li { margin: 0; }

.outlook {
  --tone: hsl(var(--hue) 95% 70%);
  display: grid;
  grid-template-columns: auto minmax(5rem, 1fr) auto;
  align-items: center;
  gap: 0 0.75rem;
  width: 100%;
  padding: 0.25rem 0.75rem;
  border-radius: var(--radius);
  outline-offset: -2px;
  line-height: 1.3;
  text-align: start;
}

.outlook:hover { background: #121828; }
.outlook[aria-pressed="true"] { background: hsl(var(--hue) 70% 50% / 0.16); }
.outlook[aria-pressed="true"] .name { color: var(--tone); }

.outlook::before {
  content: "";
  width: 0.8rem;
  height: 1.3rem;
  border-radius: 100% 0;
  background: var(--border);
}

.on-wheel::before { background: linear-gradient(30deg, hsl(calc(var(--hue) - 25) 90% 40%), var(--tone)); }

.name { font-weight: 600; overflow-wrap: anywhere; }
.news { text-align: end; font-variant-numeric: tabular-nums; }
.overdue { color: var(--late); }
