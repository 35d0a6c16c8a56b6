.lead { font: italic 1.15rem/1.35 var(--font-heading); }
ol { display: grid; gap: 0.5rem; margin: 0; padding-inline-start: 1.3rem; }
li { margin: 0; }

.guide { width: min(38rem, 100vw - 2rem); }
.guide header { display: flex; align-items: center; justify-content: space-between; }
h2 { margin: 0; font: 1.4rem var(--font-heading); }
h3 { margin: 0.9rem 0 0; font: 1.15rem var(--font-heading); color: var(--lamplight); }
.guide p { margin: 0.4rem 0; }
.example { padding: 0.6rem 0.8rem; border-radius: 8px; background: var(--water); }
