.close-up { display: flex; flex-direction: column; gap: 0.5rem; }

.plate {
  display: grid;
  grid-template-columns: 1fr 1fr;
  padding-block: 0.2rem 0.4rem;
  border-radius: 8px;
  background: var(--water);
  color: #fff;
}

.plate :global(canvas) { grid-column: 1 / -1; width: 100%; aspect-ratio: 340 / 108; }

.readings { display: flex; align-items: center; justify-content: space-evenly; }

.reading {
  display: grid;
  justify-items: center;
  gap: 0;
  padding: 0.15rem 0.2rem;
  border-radius: 5px;
  color: inherit;
  line-height: 1.25;
}

/* Each word is underlined in the style of its arrow. */
.reading small { border-bottom: 3px solid; font-size: 0.72rem; color: inherit; }
.before small { border-bottom: 1px dashed; margin-bottom: 2px; }
.after small { border-bottom: 1px solid; margin-bottom: 2px; }

/* There's room for each course and kick from the start, so that the buttons keep their places. */
.with-courses { column-gap: 2%; padding-inline: 1.5%; --chip-size: min(1.45rem, 6vw); }
.with-courses .readings { display: grid; grid-template-columns: auto 1fr 1fr 1.7rem; gap: 1.5%; }
.with-courses .reading { grid-template-rows: auto auto 0.9rem; padding-inline: 0; }
.with-courses b { font-size: min(1em, 4vw); }
.course { font-size: 0.68rem; font-weight: 400; white-space: nowrap; }

button.reading { background: rgb(255 255 255 / 0.1); }
button.reading:hover { background: rgb(255 255 255 / 0.25); }

.lesson { font-size: 0.9rem; line-height: 1.35; }

/* The arrows keep their own colors, so they need their own ground. */
@media (forced-colors: active) {
  .plate :global(canvas) {
    forced-color-adjust: none;
    border-radius: 8px;
    background: var(--water);
  }
}
