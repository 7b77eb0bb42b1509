svg { display: block; width: 100%; height: 100%; container-type: size; }

@media (prefers-reduced-motion: no-preference) {
  .opening { --arrival: 0.3s; --arrival-fill: backwards; }
}
