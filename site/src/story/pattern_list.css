.patterns {
  display: grid;
  grid-template-columns: repeat(auto-fit, minmax(3.4rem, 1fr));
  gap: 0.2rem;
  margin: 0 -0.3rem 1rem;
  padding: 0;
  list-style: none;
}

li { display: flex; flex-direction: column; margin: 0; padding: 0.3rem; border-radius: 6px; font-size: 0.72rem; line-height: 1.2; color: var(--muted-foreground); }
li[aria-current] { box-shadow: inset 0 0 0 2px var(--foreground); color: var(--foreground); }
b { margin-top: auto; font-size: 1rem; }

svg { display: block; width: 100%; margin-bottom: 0.3rem; background: #6b4f33; }
rect { fill: var(--kraft); stroke: #4a3218; vector-effect: non-scaling-stroke; }
rect.turned { fill: var(--turned); }
