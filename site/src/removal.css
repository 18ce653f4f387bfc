.lists { display: grid; gap: 0.5rem; outline: none; }
h2, p { margin: 0; outline: none; }
h3 { margin: 0.75rem 0 0; }
ul { margin: 0; padding: 0; list-style: none; }
li { display: grid; grid-template-columns: minmax(0, 1fr) auto; align-items: center; gap: 0.75rem; margin: 0; padding: 0.3rem 0; border-top: 1px solid var(--border); }
li span { overflow-wrap: anywhere; }
