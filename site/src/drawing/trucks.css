.truck { --edge: 0.5px; }
.shadow { fill: black; opacity: 0.13; }
.glass { fill: #cfe8ee; }
.grille { fill: #26292c; }
.lamps { fill: #fff3c4; }
.wheel { fill: #b9bebf; stroke: #26292c; stroke-width: 260; }
