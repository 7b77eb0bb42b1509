.stage {
  --label-size: 16px;
  position: sticky;
  top: 0;
  height: 100dvh;
  display: flex;
  flex-direction: column;
  gap: 0.6rem;
  padding: 1rem 1.75rem;
  background: var(--stage);
  font-variant-numeric: tabular-nums;
}

.stage.on-stairs { --plot-height: 26vh; --label-size: 23px; }
