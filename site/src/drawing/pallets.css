.tape { stroke: white; stroke-width: 44; opacity: 0.28; }

text { text-anchor: middle; fill: #2b1d0c; }
.tally { font: 700 84px var(--font-sans); }
.footprint { font: 36px var(--font-sans); }

.long-labels { --label-scale: 0.8; }
