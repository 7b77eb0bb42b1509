h2 { margin: 0; font-size: 1.5rem; }
.figures { display: grid; grid-template-columns: repeat(3, minmax(0, 1fr)); gap: 0.8rem 0.6rem; align-items: end; }
label { font-size: 0.82rem; }
input { width: 100%; min-width: 0; }

#box-faults { padding: 0.6rem 0.8rem; border-radius: 8px; background: color-mix(in srgb, var(--loss) 9%, var(--background)); font-size: 0.85rem; scroll-margin-bottom: 4.5rem; }
b { color: var(--loss); }
ul { margin: 0.2rem 0 0; padding-inline-start: 1.1rem; }

.shield { position: fixed; z-index: 2; width: 4rem; height: 4rem; translate: -50% -50%; touch-action: manipulation; }
