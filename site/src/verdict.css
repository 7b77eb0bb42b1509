/* There's always room for two lines, so that the picture holds still. */
p { flex: none; height: 2.6em; align-content: center; line-height: 1.3; text-align: center; outline: none; }
.costly { color: var(--loss); }
