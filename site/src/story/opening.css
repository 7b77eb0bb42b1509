.row { margin-bottom: 1.6rem; }

/* The button keeps its width when its label changes. */
.primary { min-width: 7.5rem; }

bdi { overflow-wrap: anywhere; }
section { outline: none; }
