.close-up { display: flex; flex-direction: column; gap: 0.5rem; }

.plate {
  display: grid;
  grid-template-columns: 1fr 1fr;
  padding-block: 0.2rem 0.4rem;
  border-radius: 8px;
  background: var(--water);
  color: #fff;
}

.plate :global(canvas) { grid-column: 1 / -1; width: 100%; aspect-ratio: 340 / 108; }

.readings { display: flex; align-items: center; justify-content: space-evenly; }

.reading {
  display: grid;
  justify-items: center;
  gap: 0;
  padding: 0.15rem 0.2rem;
  border-radius: 5px;
  color: inherit;
  line-height: 1.25;
}

/* Each word is underlined in the style of its arrow. */
.reading small { border-bottom: 3px solid; font-size: 0.72rem; color: inherit; }
.before small { border-bottom: 1px dashed; margin-bottom: 2px; }
.after small { border-bottom: 1px solid; margin-bottom: 2px; }

button.reading { background: rgb(255 255 255 / 0.1); }
button.reading:hover { background: rgb(255 255 255 / 0.25); }

.lesson { font-size: 0.9rem; line-height: 1.35; }
