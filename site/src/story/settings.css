.settings { display: grid; grid-template-columns: repeat(3, minmax(0, 1fr)); gap: 0.7rem; margin-bottom: 0.8rem; }
label { font-size: 0.82rem; }
select { width: 100%; min-width: 0; }
