/* The element has just the picture's shape, so that the pointer's position scales exactly. */
svg {
  width: min(100cqw, 100cqh * 1000 / 760);
  overflow: visible;
  outline: none;
  user-select: none;
  -webkit-user-select: none;
}

.upright { width: min(100cqw, 100cqh * 620 / 760) }
.playing { cursor: crosshair; touch-action: none }
