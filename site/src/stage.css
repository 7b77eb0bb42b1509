.stage {
  container-type: inline-size;
  position: sticky;
  top: 0;
  z-index: 1;
  height: var(--stage-height, 100dvh);
  display: flex;
  flex-direction: column;
  gap: 0.6rem;
  padding: 1rem 1.75rem;
  background: var(--stage);
  font-variant-numeric: tabular-nums;
}

.scene { flex: 1 1 0; min-height: 0; display: flex; }
.fold { display: none; flex-direction: column; align-self: start; gap: 0; width: 2.4rem; height: 2.75rem; padding: 0; font-size: 0.65rem; }

/* Any phone packs the stage tightly. */
@media (width < 35rem), (height < 35rem) {
  .stage { gap: 0.15rem; padding: 0.4rem 0.75rem; font-size: 0.78rem; }
}

/* Each window is just one of the eight kinds below, which gives the chart's plot its height and the
   picture's labels their size. The picture shrinks with the window, so its labels are enlarged to
   stay readable. The second line of each is for the chart's own chapter. */

/* A large window, sideways or wide enough to have the story beside the stage. */
@media (height >= 46rem) and ((orientation: landscape) or (width >= 56rem)) {
  .stage { --plot-height: 11vh; --label-size: 17px; }
  .stage.on-stairs { --plot-height: 26vh; --label-size: 23px; }
}

/* A small laptop, or a sideways tablet. */
@media (orientation: landscape) and (35rem <= height < 46rem) {
  .stage { --plot-height: 11vh; --label-size: 23px; }
  .stage.on-stairs { --plot-height: 19vh; --label-size: 28px; }
}

/* An upright tablet's stage has no height to spare, so the chart can't grow for its own chapter. */
@media (orientation: portrait) and (35rem <= width < 56rem) and (height >= 46rem) {
  .stage { --plot-height: 11svh; --label-size: 17px; }
  .stage.on-stairs { --label-size: 36px; }
}

/* Nor can it on a short upright tablet. */
@media (orientation: portrait) and (width >= 35rem) and (height < 46rem) {
  .stage { --plot-height: 11svh; --label-size: 23px; }
  .stage.on-stairs { --label-size: 36px; }
}

/* An upright phone. */
@media (orientation: portrait) and (width < 35rem) and (height >= 41rem) {
  .stage { --plot-height: 2.8rem; --label-size: 30px; }
  .stage.on-stairs { --plot-height: 9svh; --label-size: 36px; }
}

/* A short upright phone has room for the chart or the verdict, but not for both and the picture. */
@media (orientation: portrait) and (width < 35rem) and (height < 41rem) {
  .stage { --plot-height: 2.1rem; --label-size: 30px; }
  .stage.on-stairs { --label-size: 36px; }

  .fold { display: flex; }
  .stage:not(.unfolded) :global(.chart), .unfolded :global(#verdict) { display: none; }
}

/* A sideways phone that has room for both the chart and the picture. Under 37.5rem wide that takes
   more height, since the size's controls need a second line. */
@media (orientation: landscape) and (height < 35rem) and ((height >= 28rem) or ((width >= 37.5rem) and (height >= 25.5rem))) {
  .stage { --plot-height: 2.8rem; --label-size: 30px; }
  .stage.on-stairs { --plot-height: 9svh; --label-size: 36px; }
}

/* A shorter sideways phone has room for only one of them, so they take turns in one place. */
@media (orientation: landscape) and ((height < 25.5rem) or ((width < 37.5rem) and (height < 28rem))) {
  .stage { --plot-height: 1fr; --label-size: 30px; }
  .stage.on-stairs { --label-size: 36px; }

  .stage { display: grid; grid-template: auto minmax(0, 1fr) / minmax(0, 1fr) auto; column-gap: 0; }
  .stage > :global(*) { grid-column: 1 / -1; }
  .scene { display: contents; }
  .stage :global(:is(.on-picture, .chart)) { grid-area: 2 / 1; }
  .stage :global(.lanes) { height: 100%; }
  .stage:not(.on-stairs) .fold { display: flex; grid-area: 2 / 2; }
  .stage:not(.unfolded, .on-stairs) :global(.chart), .stage:is(.unfolded, .on-stairs) :global(.on-picture) { display: none; }
}

/* A phone's keyboard can leave no room but the stage's own, so the stage leaves while a field is
   being filled in. It waits before it comes back, so as not to land on the tap that ended that. */
@media (width < 56rem) and (orientation: portrait) {
  .stage { transition: top 0s 0.3s; }
  .stage.on-terms.typing { top: calc(-1 * var(--stage-height)); transition: none; }
}
