/* The story's column is narrow, so the cells wrap and sit close together. */
.ledger :global(:is(th, td)) { min-width: 0; padding-inline: 0 0.6rem; white-space: normal; font-size: 0.85rem; }
