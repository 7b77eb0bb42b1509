.row { margin-block: 1rem; }
footer { font-size: 0.78rem; color: var(--muted-foreground); }
