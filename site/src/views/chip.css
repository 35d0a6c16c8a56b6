.bowl-chip {
  display: inline-grid;
  flex: none;
  place-items: center;
  width: var(--chip-size, 1.45rem);
  height: var(--chip-size, 1.45rem);
  border-radius: 50%;
  box-shadow: inset 0 0 0 1px rgb(0 0 0 / 0.3), inset -2px -2px 4px rgb(0 0 0 / 0.15);
  color: #2b2320;
  font: 700 0.85rem/1 var(--font-heading);
}
