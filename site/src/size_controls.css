.size-controls, .nudge { display: flex; align-items: center; gap: 0.25rem; }
.size-controls { justify-content: space-between; flex-wrap: wrap; }

/* The width is fixed so that the buttons hold still as the number changes. */
#size { width: 8.25rem; margin: 0; text-align: center; white-space: nowrap; }
#size b { font-size: 1.25rem; color: var(--primary-text); }
#size small { color: var(--muted-foreground); }

@media (width < 35rem), (height < 35rem) {
  .nudge { gap: 0; }
  .segmented button { padding-inline: 0.3rem; font-size: 0.75rem; }
  #size { width: 5.3rem; }
  #size b { font-size: 0.85rem; }
  #size small { font-size: 0.65rem; }
}

/* A second line would come out of the picture. */
@media (width < 22.5rem) { .segmented button { padding-inline: 0.15rem; } }
