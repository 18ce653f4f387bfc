h2 { margin: 0; }

/* A long list scrolls, so that the lit bird's table stays near. Half a row shows that it does. */
ul { max-height: 22.7rem; margin: 0.4rem -0.75rem 0; padding: 0; overflow-y: auto; list-style: none; }
li { margin: 0; }

.outlook {
  grid-template-columns: auto minmax(5rem, 1fr) auto;
  align-items: center;
  padding: 0.25rem 0.75rem;
  outline-offset: -2px;
}

.news { text-align: end; font-variant-numeric: tabular-nums; }
.overdue { color: var(--late); }
