.rays { fill: #ffd968; }
.cloth { fill: #1f5f7a; }
.sun { fill: #e8562f; }
.milk { fill: #f1e9d8; }
.bowl { fill: #fffdf7; }
.stripe { fill: none; stroke: #1f5f7a; stroke-width: 5; }
.flake { fill: #eba937; stroke: #a5650f; stroke-width: 1.5; }

text { text-anchor: middle; }
.maker { font: 700 14px var(--font-sans); letter-spacing: 3px; fill: #1f5f7a; }
.product { font: italic 700 46px var(--font-heading); fill: #b92f14; }

.handle circle { fill: var(--primary-text); stroke: var(--background); stroke-width: 3; }
.handle path { fill: var(--background); }
