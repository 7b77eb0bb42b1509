.gauge { display: flex; flex-wrap: wrap; align-items: baseline; gap: 0.2rem 0.5rem; margin-bottom: 0.8rem; font-size: 0.85rem; }
.name { font-weight: 700; }
mark { padding: 0 0.45rem; border-radius: 1rem; background: var(--foreground); color: var(--background); font-size: 0.72rem; font-weight: 600; }
.amount { margin-inline-start: auto; color: var(--muted-foreground); font-variant-numeric: tabular-nums; }

.track { width: 100%; height: 0.5rem; background: var(--rule); }
.track div { height: 100%; background: var(--kraft); transition: width 0.2s; }
.binding .track div { background: var(--foreground); }
