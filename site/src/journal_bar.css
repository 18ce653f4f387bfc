section { display: grid; gap: 0.4rem; }
.row { --gap: 0.5rem; }
p { margin: 0; overflow-wrap: anywhere; }
.refusals { display: grid; grid-template-columns: 1fr; gap: 0.5rem; }
