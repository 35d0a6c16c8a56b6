.bumps { min-height: 7rem; font-size: 0.9rem; }
.bumps :global(td), .bumps :global(th) { height: auto; padding: 0.35rem 0.5rem; }
.bumps :global(tr) { --row-background: #f6efdd; }
.bumps :global(tr:has([aria-current="true"])) { --row-background: #fbe2a2; }
.row-link { font-weight: 600; }
.kicks, .fit { display: flex; align-items: center; gap: 0.25rem; white-space: nowrap; }
.kicks { --chip-size: 1.3rem; }
.ratio { width: 4rem; text-align: center; font-variant-numeric: tabular-nums; }
.ratio.wordy { width: 6.5rem; }

@media (forced-colors: active) {
  .row-link[aria-current="true"] {
    forced-color-adjust: none;
    background: CanvasText;
    color: Canvas;
  }
}
