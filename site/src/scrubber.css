.scrubber { cursor: ew-resize; touch-action: pan-y pinch-zoom; user-select: none; outline: none; }
.on-picture { flex: 1 1 0; min-width: 0; }
.upright { cursor: ns-resize; touch-action: pan-x pinch-zoom; }
