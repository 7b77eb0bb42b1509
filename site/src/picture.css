svg { flex: 1 1 0; min-height: 0; width: 100%; user-select: none; }

@media (prefers-reduced-motion: no-preference) {
  .opening { --arrival: 0.3s; --arrival-fill: backwards; }
}
