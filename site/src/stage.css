.stage {
  --label-size: 17px;
  container-type: inline-size;
  position: sticky;
  top: 0;
  z-index: 1;
  height: var(--stage-height, 100dvh);
  display: flex;
  flex-direction: column;
  gap: 0.6rem;
  padding: 1rem 1.75rem;
  background: var(--stage);
  font-variant-numeric: tabular-nums;
}

.stage.on-stairs { --plot-height: 26vh; --label-size: 23px; }

/* The picture shrinks with the window, so its labels are enlarged to stay readable. */
@media (height < 46rem) {
  .stage { --label-size: 23px; }
  .stage.on-stairs { --plot-height: 19vh; --label-size: 28px; }
}

@media (width < 35rem), (height < 35rem) {
  .stage { --label-size: 30px; --plot-height: 2.8rem; gap: 0.15rem; padding: 0.4rem 0.75rem; font-size: 0.78rem; }
  .stage.on-stairs { --plot-height: 9svh; --label-size: 36px; }
}
