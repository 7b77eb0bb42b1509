.row { margin-block: 1rem; }
footer { font-size: 0.78rem; color: var(--muted-foreground); }

/* Starting over takes away the complaints. On a phone the settings are under the stage by then, so
   the browser should hold the buttons still, and not them. */
section:has(.start-over:focus) :global(.settings) { overflow-anchor: none; }
