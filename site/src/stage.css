svg {
  width: min(100cqw, 100cqh * 1000 / 760);
  overflow: visible;
  outline: none;
  user-select: none;
  -webkit-user-select: none;
}

.playing { cursor: crosshair; touch-action: none }
