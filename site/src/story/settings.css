.settings { display: grid; grid-template-columns: repeat(6, minmax(0, 1fr)); gap: 0.7rem; margin-bottom: 0.8rem; }
label { grid-column: span 2; font-size: 0.82rem; }
label.half { grid-column: span 3; }
select, input { width: 100%; min-width: 0; }
b { color: var(--primary-text); }
