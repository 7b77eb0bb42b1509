.paint-carton { --paint: var(--corn); }
.paint-kraft { --paint: var(--kraft); }
.paint-turned { --paint: var(--turned); }
.paint-wood { --paint: #755233; }
.paint-steel { --paint: light-dark(#dcdfdd, #59636a); }
.paint-dark { --paint: #414950; }
.paint-cab { --paint: #2f6f8a; }
.paint-alarm { --paint: #dc4a2d; }

rect, line { vector-effect: non-scaling-stroke; stroke-linejoin: round; }

/* The light comes from above and to the left. */
.face { stroke: color-mix(in srgb, var(--paint) 45%, #20150a); stroke-width: var(--edge, 1px); }
.top { fill: color-mix(in srgb, var(--paint) 78%, white); }
.front { fill: var(--paint); }
.side { fill: color-mix(in srgb, var(--paint) 78%, #3a1d00); }

.outline { fill: none; stroke: var(--foreground); stroke-dasharray: 5 4; opacity: 0.65; }

.label {
  font: 600 calc(var(--label-size) * var(--label-scale, 1)) var(--font-sans);
  fill: currentColor;
  stroke: var(--stage);
  stroke-width: 5px;
  stroke-linejoin: round;
  paint-order: stroke;
  text-anchor: middle;
}
.label.below { dominant-baseline: hanging; }
.label.below_left { text-anchor: end; dominant-baseline: hanging; }
.label.below_right { text-anchor: start; dominant-baseline: hanging; }
.label.left { text-anchor: end; dominant-baseline: central; }
.label.right { text-anchor: start; dominant-baseline: central; }

.measure { color: var(--muted-foreground); fill: currentColor; }
.measure line { stroke: currentColor; }
.measure.active { color: var(--primary-text); stroke-width: 2.5px; }

/* Pieces arrive only as a scene opens. After that they come and go at once, as the counts do. */
.arriving { animation: arrive var(--arrival, 0s) ease-out var(--arrival-fill, none); }
@keyframes arrive { from { opacity: 0; translate: 0 -40px; } }
