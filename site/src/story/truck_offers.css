.offers { margin-bottom: 1rem; padding: 0.8rem 1rem; border-radius: 8px; background: var(--stage); font-size: 0.95rem; line-height: 1.45; }
p + p { margin-top: 0.5em; }
