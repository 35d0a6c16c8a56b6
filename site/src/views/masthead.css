header {
  display: grid;
  grid-template-columns: 20rem 1fr 23rem;
  align-items: center;
  max-width: 110rem;
  min-height: 3.5rem;
  margin-inline: auto;
}

h1 {
  margin: 0;
  font-size: 1.5rem;
  font-weight: 400;
  color: var(--lamplight);
}

nav { display: grid; justify-content: center; grid-template-columns: 2.4rem auto 2.4rem; align-items: center; }
.current { grid-column: 2; padding-inline: 0.3rem; font: 1.1rem var(--font-heading); }
.tools { display: flex; align-items: center; justify-content: end; }

/* Where there's no room for both, the seals go under the stars. */
.winnings { display: flex; flex-wrap: wrap; justify-content: end; }
.won { margin-inline-end: 0.6rem; white-space: nowrap; color: var(--lamplight); }
.seals { display: flex; align-items: center; gap: 0.25rem; }

@media (max-width: 76rem) {
  header { grid-template-columns: 1fr auto 1fr; }
}

@media (max-width: 54rem) {
  header { grid-template-columns: auto 1fr; padding-top: 0.5rem; }
  h1 { grid-column: 1 / -1; text-align: center; font-size: 1.35rem; }
}
