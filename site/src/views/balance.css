.balance {
  display: grid;
  grid-template-columns: 12.2rem minmax(0, 1fr);
  align-items: center;
  gap: 0.25rem 0.4rem;
  font-size: 0.9rem;
}

.balance p { grid-column: 1 / -1; }

.sum {
  --chip-size: 1.3rem;
  display: flex;
  align-items: center;
  gap: 0.2rem;
  white-space: nowrap;
  font-variant-numeric: tabular-nums;
}

.sum select {
  width: 3.1rem;
  min-height: 1.8rem;
  height: 1.8rem;
  padding: 0 0 0 0.4rem;
}

.bar { display: flex; height: 1.1rem; }
.bar span { flex: none; border-radius: 3px; box-shadow: inset 0 0 0 1px rgb(0 0 0 / 0.45); }

@media (forced-colors: active) {
  .bar span {
    forced-color-adjust: none;
    background-color: CanvasText !important;
    box-shadow: inset -1px 0 Canvas;
  }
}
