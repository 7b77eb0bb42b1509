.stage {
  --label-size: 17px;
  container-type: inline-size;
  position: sticky;
  top: 0;
  z-index: 1;
  height: var(--stage-height, 100dvh);
  display: flex;
  flex-direction: column;
  gap: 0.6rem;
  padding: 1rem 1.75rem;
  background: var(--stage);
  font-variant-numeric: tabular-nums;
}

.stage.on-stairs { --plot-height: 26vh; --label-size: 23px; }

/* The picture shrinks with the window, so its labels are enlarged to stay readable. */
@media (height < 46rem) {
  .stage { --label-size: 23px; }
  .stage.on-stairs { --plot-height: 19vh; --label-size: 28px; }
}

@media (width < 35rem), (height < 35rem) {
  .stage { --label-size: 30px; --plot-height: 2.8rem; gap: 0.15rem; padding: 0.4rem 0.75rem; font-size: 0.78rem; }
  .stage.on-stairs { --plot-height: 9svh; --label-size: 36px; }
}

/* An upright tablet's stage has no height to spare, so the chart can't grow for its own chapter. */
@media (35rem <= width < 56rem) and (orientation: portrait) {
  .stage, .stage.on-stairs { --plot-height: 11svh; }
  .stage.on-stairs { --label-size: 36px; }
}

.scene { flex: 1 1 0; min-height: 0; display: flex; }
.fold { display: none; flex-direction: column; align-self: start; gap: 0; width: 2.4rem; height: 2.75rem; padding: 0; font-size: 0.65rem; }

/* A short phone has room for the chart or the verdict, but not for both and the picture. */
@media (width < 35rem) and (height < 41rem) and (orientation: portrait) {
  .fold { display: flex; }
  .stage:not(.unfolded) :global(.chart), .unfolded :global(#verdict) { display: none; }
  .stage, .stage.on-stairs { --plot-height: 2.1rem; }
}

/* A sideways phone has room for the chart or the picture, so they take turns in one place. On the
   narrowest, the size's controls need a second line. */
@media (orientation: landscape) and ((height < 25.5rem) or ((width < 37.5rem) and (height < 28rem))) {
  .stage, .stage.on-stairs { --plot-height: 1fr; display: grid; grid-template: auto minmax(0, 1fr) / minmax(0, 1fr) auto; column-gap: 0; }
  .stage > :global(*) { grid-column: 1 / -1; }
  .scene { display: contents; }
  .stage :global(:is(.on-picture, .chart)) { grid-area: 2 / 1; }
  .stage :global(.lanes) { height: 100%; }
  .stage:not(.on-stairs) .fold { display: flex; grid-area: 2 / 2; }
  .stage:not(.unfolded, .on-stairs) :global(.chart), .stage:is(.unfolded, .on-stairs) :global(.on-picture) { display: none; }
}

/* A phone's keyboard can leave no room but the stage's own, so the stage leaves while a field is
   being filled in. It waits before it comes back, so as not to land on the tap that ended that. */
@media (width < 56rem) and (orientation: portrait) {
  .stage { transition: top 0s 0.3s; }
  .stage.on-terms.typing { top: calc(-1 * var(--stage-height)); transition: none; }
}
