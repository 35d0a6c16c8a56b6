.caption {
  position: relative;
  min-height: 1.5em;
  margin: 0.6rem 0 0.4rem;
  text-align: center;
  font: italic 1.05rem/1.4 var(--font-heading);
  color: var(--lamplight);
}

/* Room is kept for the longest sentence, so that none moves the controls. */
.caption::before { content: attr(data-longest); visibility: hidden; }

.advice { position: absolute; inset: 0; height: fit-content; margin: auto; }

.controls {
  position: relative;
  display: flex;
  flex-wrap: wrap;
  align-items: center;
  justify-content: center;
  gap: 0.5rem;
}

.picker, .turns { display: flex; }

.picker button {
  --chip-size: 1.55rem;
  display: grid;
  padding: 3px;
  border-radius: 50%;
  background: none;
}

.picker button[aria-pressed="true"] { box-shadow: inset 0 0 0 2px var(--lamplight); }

.speed {
  display: flex;
  align-items: center;
  gap: 0.5rem;
  white-space: nowrap;
  font-variant-numeric: tabular-nums;
}

.speed input { width: 4.5rem; }

@media (pointer: coarse) {
  .picker button { --chip-size: 1.9rem; }
}
