.fleet { --label-scale: 0.8; --edge: 0.5px; }
