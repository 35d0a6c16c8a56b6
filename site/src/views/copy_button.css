.refused { width: min(52rem, 100vw - 2rem); }
.refused[open] { display: flex; flex-direction: column; gap: 0.6rem; }
.refused button { align-self: end; }

/* A long copy scrolls inside the field, so that the button stays in sight. */
textarea { min-height: 4rem; font-family: monospace; white-space: pre; resize: none; }
