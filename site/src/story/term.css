.term { grid-column: 1 / -1; display: grid; grid-template-columns: minmax(0, 1fr) 5.5rem; gap: 0 0.7rem; }

/* The label's words go above the slider, and its field beside them both. */
label { display: contents; font-size: 0.82rem; }
span { align-self: center; }
b { color: var(--primary-text); }
.term :global(input) { width: 100%; min-width: 0; }
.term :global(.typed) { grid-area: 1 / 2 / span 2; align-self: center; text-align: end; }
.term:not(:has(:global([type="range"]))) span { grid-row: span 2; }
.term :global(small) { grid-column: 1 / -1; overflow-wrap: anywhere; }
