.year-table :global(th), .year-table :global(td) { height: auto; padding-block: 0.2rem; font-size: 0.8rem; }
.year-table :global(th button) { min-height: 0; height: auto; padding-block: 0.1rem; }
p { margin: 0 0 0.4rem; }
.usual { display: flex; flex-wrap: wrap; gap: 0 1.25rem; }
.early { color: var(--early); }
.late { color: var(--late); }

/* On a phone, each column shrinks to its words, and a verdict wraps if it has to. */
span { white-space: normal; }
.year-table :global(table) { table-layout: auto; min-width: 0; }
.year-table :global(tr > :not(:last-child)) { padding-inline-end: 0; }
