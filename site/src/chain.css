/* Each column suits the length of its unit, and holds still as the counts change. */
nav { display: grid; grid-template-columns: 21fr 20fr 19fr 20fr 25fr 19fr; gap: 0.4rem; }

button {
  display: block;
  min-width: 0;
  padding: 0.3rem 0;
  border-top: 3px solid var(--rule);
  border-radius: 0;
  text-align: start;
  white-space: nowrap;
  line-height: 1.15;
  transition: border-color 0.3s;
}
button:hover { border-color: var(--muted-foreground); }
button[aria-current] { border-color: var(--foreground); background: none; }

small { display: block; font-size: 0.68rem; font-weight: 600; letter-spacing: 0.08em; text-transform: uppercase; }
b { font-size: 1.5rem; }
span { font-size: 0.8rem; }
small, span { color: var(--muted-foreground); }

i { margin-inline-start: 0.3em; font-style: normal; letter-spacing: 0; }
.worse b, .worse i { color: var(--loss); }
.better b, .better i { color: var(--gain); }

@media (width < 35rem), (height < 35rem), (width < 66rem) and (orientation: landscape) {
  nav { gap: 0.2rem; }
  button { padding-block: 0.15rem; }
  small, span { font-size: 0.6rem; letter-spacing: 0; }
  b { font-size: 0.95rem; }
}

/* There's no room for a unit beside its count, or for a name in capitals beside its change. */
@media (width < 22.5rem) {
  nav { grid-template-columns: repeat(6, 1fr); }
  span { display: block; }
  small { text-transform: none; }
}
