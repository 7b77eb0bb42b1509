.fleet { --label-scale: 0.8; }
