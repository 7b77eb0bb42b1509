/* The story's column is narrow, so the cells wrap and sit close together. */
.ledger :global(:is(th, td)) { min-width: 0; padding-inline: 0 0.6rem; white-space: normal; font-size: 0.85rem; }

/* The last column is set to the left, against one that's set to the right. */
.ledger :global(:is(th, td):last-child) { padding-inline: 0.9rem 0; }

/* A client's freight bill can run to nine digits. */
@media (width < 22.5rem), (56rem <= width < 60rem) { .ledger :global(:is(th, td)) { font-size: 0.8rem; } }
