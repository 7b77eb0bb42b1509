.chart {
  --lane-height: 1.1rem;
  display: grid;
  grid-template-columns: 5rem 1fr;
  font-size: 0.72rem;
  line-height: var(--lane-height);
}

.legend, .lanes {
  display: grid;
  grid-template-rows: var(--plot-height) 1.6rem repeat(3, var(--lane-height));
  grid-template-columns: 100%;
  row-gap: 2px;
  transition: grid-template-rows 0.6s;
}
.legend { align-items: end; color: var(--muted-foreground); }
.legend span { color: var(--stake); }
.y-title { align-self: center; width: 3.2rem; line-height: 1.15; }
.lanes > * { position: relative; }
ul { margin: 0; padding: 0; list-style: none; }
li { margin: 0; }

.stake-row { --stake: light-dark(#9a5200, #f0b060); }
.stake-layer { --stake: light-dark(#74449b, #cba6ee); }

svg { position: absolute; width: 100%; height: 100%; overflow: visible; }
path { vector-effect: non-scaling-stroke; fill: none; }
.under-stairs { fill: var(--kraft); opacity: 0.25; }
.stairs { stroke: var(--foreground); stroke-width: 2.5px; stroke-linejoin: round; }
.guide { stroke: var(--stake); stroke-dasharray: 2 3; }
.tick { position: absolute; right: calc(100% + 0.4rem); translate: 0 -50%; color: var(--muted-foreground); }
.cursor { position: absolute; z-index: 1; bottom: 0; width: 2px; translate: -50%; background: var(--primary-text); }
.cursor b {
  position: absolute;
  left: 1px;
  translate: -50% -50%;
  padding: 0 0.35rem;
  border-radius: 1rem;
  background: var(--primary-text);
  color: var(--background);
  white-space: nowrap;
}

.slider { border-top: 2px solid var(--muted-foreground); margin-top: -2px; color: var(--muted-foreground); }
.slider > * { position: absolute; bottom: 0; white-space: nowrap; }
.slider input { width: 100%; opacity: 0; pointer-events: none; }
.last { right: 0; }
.today { translate: -50%; }
.today::before { content: ""; position: absolute; left: 50%; bottom: 90%; height: 0.6rem; border-left: 1px solid; }
.thumb {
  z-index: 1;
  top: -1px;
  width: 1.15rem;
  height: 1.15rem;
  translate: -50% -50%;
  border: 4px solid var(--primary-text);
  border-radius: 50%;
  background: var(--background);
  box-shadow: 0 1px 4px #0005;
}
input:focus-visible ~ .thumb, :global(.stage:has(.scrubber:focus-visible)) .thumb { outline: 2px solid var(--primary-text); outline-offset: 2px; }

/* Each item is a pole. Its box is as wide as a number, or as its room if that's less. */
.flags { --number-width: calc(3ch + 8px); container-type: inline-size; font-weight: 700; }
.flags li { position: absolute; width: 2px; height: 100%; background: var(--stake); }
.flags div {
  --inset: min(0px, var(--to-end) - var(--number-width));
  position: absolute;
  z-index: 1;
  inset: 2px auto 2px var(--inset);
  width: min(var(--room), var(--number-width));
  container-type: inline-size;
}

/* A number covers any pole in its way, which then shows above and below it. */
.flags span {
  position: absolute;
  inset: 0 0 0 2px;
  background: color-mix(in srgb, var(--stake) 13%, var(--stage));
  color: var(--stake);
  line-height: calc(var(--lane-height) - 4px);
  text-align: center;
  white-space: nowrap;
}
.flags .leftward { margin-left: -2px; }
.flags .leftward div { left: auto; right: var(--inset); }
.flags .leftward span { inset: 0 2px 0 0; }

.stretches { display: flex; text-align: center; font-weight: 700; white-space: nowrap; }
.stretches li { container-type: inline-size; background: var(--rule); box-shadow: inset -1px 0 var(--stage); }
.stretches .worse { background: color-mix(in srgb, var(--loss) 16%, transparent); color: var(--loss); }
.stretches .better { background: color-mix(in srgb, var(--gain) 20%, transparent); color: var(--gain); }

/* A number with no room is left to screen readers, and its mark stays. */
@container (width < calc(3ch + 7.9px)) { .flags span { width: 0; font-size: 0; } }
@container (width < 0.5rem) { .stretches span { font-size: 0; } }
@container (width < 2ch) { .digits-2 { font-size: 0; } }
@container (width < 3ch) { .digits-3 { font-size: 0; } }

@media (width < 35rem), (height < 35rem) {
  .chart { --lane-height: 0.85rem; grid-template-columns: 4.3rem 1fr; margin-top: 0.3rem; font-size: 0.62rem; }
  .y-title { width: 2.7rem; }
  .thumb { top: 2px; width: 0.95rem; height: 0.95rem; }
}
