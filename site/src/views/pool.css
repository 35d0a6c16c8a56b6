.pool {
  position: relative;
  width: var(--pool-size);
  aspect-ratio: 1;
  margin-inline: auto;
  overflow: clip;
  border-radius: 50%;
  box-shadow: 0 1.2rem 3rem rgb(0 0 0 / 0.55);
  cursor: crosshair;
  touch-action: none;
  user-select: none;
}

.pool.can-grab { cursor: grab; }
.pool.grabbing { cursor: grabbing; }

.pool :global(canvas) {
  position: absolute;
  inset: 0;
  width: 100%;
  height: 100%;
}

.caustics { animation: turn 240s linear infinite; }
.caustics.backward { scale: -1 1; }

@keyframes turn {
  to { transform: rotate(1turn); }
}

@media (prefers-reduced-motion: reduce) {
  .caustics { animation: none; }
}
