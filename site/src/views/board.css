canvas {
  grid-area: board;
  background: radial-gradient(circle at 50% 40%, #fbf7ea, #ebe3cb);
  touch-action: none;
  user-select: none;
}

.can-grab { cursor: grab }
.grabbing { cursor: grabbing }
