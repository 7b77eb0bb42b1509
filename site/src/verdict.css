/* There's always room for the longest verdict, so that the picture holds still. */
p { flex: none; height: 2.6em; align-content: center; line-height: 1.3; text-align: center; outline: none; }
.costly { color: var(--loss); }

@container (width < 34em) { p { height: 3.6em; line-height: 1.2; } }
@container (width < 23em) { p { height: 4.8em; } }
