svg { display: block; width: 100%; height: 100%; }

@media (prefers-reduced-motion: no-preference) {
  .opening { --arrival: 0.3s; --arrival-fill: backwards; }
}
