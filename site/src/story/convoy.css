.convoy { display: grid; grid-template-columns: repeat(6, 1fr); gap: 0.4rem; margin: min(1.6rem, 3vw) 0; }
.crowded { grid-template-columns: repeat(12, 1fr); }
.vast { grid-template-columns: repeat(24, 1fr); gap: 0.15rem; }
figcaption { grid-column: 1 / -1; font-weight: 700; }

svg { width: 100%; }
.trailer { fill: var(--kraft); }
.cab { fill: #2f6f8a; }
.window { fill: var(--background); }
circle { fill: var(--foreground); stroke: var(--background); }
.extra .trailer, .extra .cab { fill: #dc4a2d; }

@media (prefers-reduced-motion: no-preference) {
  .extra { animation: pull-up 0.4s ease-out; }
}
@keyframes pull-up { from { opacity: 0; translate: -50%; } }
