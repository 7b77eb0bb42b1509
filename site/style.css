@import "stet/look";

@palette { color: #1f6785; gray: warm }

:root {
  --font-heading: "Iowan Old Style", Charter, Georgia, "Liberation Serif", serif;
  --paper: light-dark(#fffcf5, #191715);
  --stage: light-dark(#f5eedf, #23201c);
  --rule: light-dark(#dcd1ba, #453f36);
  --corn: #ffc531;
  --kraft: #d9a866;
  --turned: #7fb0b5;
  --loss: light-dark(#b93015, #ff8f75);
  --gain: light-dark(#1f6b3f, #7fd39d);
}

body { background: var(--paper); }

main { display: grid; grid-template-columns: minmax(22rem, 5fr) minmax(0, 8fr); }
