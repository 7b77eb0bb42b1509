.advice { margin-top: 1.2rem; padding: 0.8rem 1rem; border-radius: 8px; background: var(--stage); font-size: 0.95rem; line-height: 1.45; outline: none; }
.advice.lost { background: color-mix(in srgb, var(--loss) 9%, var(--background)); }
strong { color: var(--loss); }
p + p { margin-top: 0.5em; }

button { font: inherit; font-weight: 700; text-decoration: underline 2px; text-underline-offset: 3px; }
