@import "stet/look";

@palette { color: #1b8a8f }

:root {
  --font-heading: Georgia, "Liberation Serif", serif;
  --radius: 8px;
  --night: #0b171b;
  --lamplight: #ecd29a;
  --water: #0f4a56;
  --paper-line: #ddd2b8;
  --wax: #a3302a;
  background: var(--night);
}

.page {
  --pool-size: min(100%, max(20rem, 100dvh - 11rem));
  min-height: 100dvh;
  padding: 0 1.25rem 1rem;
  background: radial-gradient(ellipse at 45% 35%, #17323a, var(--night) 70%);
}

main {
  display: grid;
  grid-template: "counts stage notebook" / 20rem minmax(0, 1fr) 23rem;
  gap: 1rem;
  align-items: start;
  max-width: 110rem;
  margin-inline: auto;
}

.stage { grid-area: stage; }
.counts { grid-area: counts; }
.notebook { grid-area: notebook; max-height: max(40rem, 100dvh - 4.5rem); }

.paper {
  --muted-foreground: #675d4e;
  --background: #f6efdd;
  --card: #f6efdd;
  --popover: #f6efdd;
  --border: var(--paper-line);
  position: relative;
  display: flex;
  flex-direction: column;
  gap: 0.6rem;
  padding: 1rem;
  border-radius: 10px;
  background: var(--background);
  box-shadow: 0 0.6rem 2rem rgb(0 0 0 / 0.45);
  color: #2b2320;
}

.paper :is(h2, h3, p) { margin: 0; }
.paper h2 { font: 400 1.3rem/1.2 var(--font-heading); }
.paper h3 { font: 600 1.05rem/1.3 var(--font-heading); }

@media (max-width: 76rem) {
  main { grid-template: "stage notebook" auto "stage counts" 1fr / minmax(0, 1fr) 23rem; }
  .stage { position: sticky; top: 0.5rem; }
}

@media (max-width: 54rem) {
  .page { padding-inline: 0.5rem; }
  main { grid-template: "stage" "notebook" "counts" / minmax(0, 1fr); max-width: 40rem; }
  .stage { position: static; }
  .notebook { max-height: none; }
}
