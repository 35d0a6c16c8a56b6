.total { font-size: 2.4rem; line-height: 1; }

ul { margin: 0; padding: 0; list-style: none; }

li {
  display: flex;
  align-items: center;
  gap: 0.4rem;
  min-height: 2.7rem;
  margin: 0;
  border-bottom: 1px solid var(--paper-line);
}

.name { flex: 0 0 3.5rem; font-size: 0.9rem; }
.given { font-style: italic; color: var(--muted-foreground); }
.mark { display: flex; align-items: center; gap: 0.2rem; margin-inline-start: auto; }

.choices {
  display: grid;
  flex: 1;
  grid-template-columns: repeat(8, minmax(0, 1fr));
}

.choices label {
  position: relative;
  display: grid;
  place-items: center;
  align-content: center;
  height: 2.4rem;
}

/* The real radio button lies unseen over its number. */
.choices input {
  position: absolute;
  inset: 0;
  z-index: 1;
  width: 100%;
  height: 100%;
  margin: 0;
  opacity: 0;
  cursor: pointer;
}

.choices span {
  display: grid;
  place-items: center;
  width: 1.6rem;
  height: 1.6rem;
  border-radius: 50%;
  font-weight: 400;
  color: var(--muted-foreground);
}

.choices input:hover + span { background: var(--paper-line); }
.choices input:focus-visible + span { outline: 2px solid var(--primary); outline-offset: 1px; }

.choices input:checked + span {
  background: radial-gradient(circle at 35% 30%, #fff, #efe6ee 45%, #b9b0c8);
  box-shadow: 0 1px 3px rgb(40 30 60 / 0.6);
  color: #2b2320;
  font-weight: 700;
}

.choices .blank input:checked + span { background: var(--paper-line); box-shadow: none; }

button:not(.primary) { border: 1px solid #a99c80; background: none; }

.tally, .verdict { text-align: center; }
.goals { display: flex; justify-content: space-between; font-size: 0.8rem; }
.verdict h3 { margin: 0; }
.stars { font-size: 2.4rem; line-height: 1.2; color: var(--paper-line); }
.stars .won { display: inline-block; color: #d99a14; animation: arrive 0.5s backwards; }
.stars .won:nth-child(2) { animation-delay: 0.25s; }
.stars .won:nth-child(3) { animation-delay: 0.5s; }

.prizes { display: flex; align-items: center; justify-content: center; gap: 0.8rem; }

.seal {
  display: grid;
  place-items: center;
  width: 3.5rem;
  height: 3.5rem;
  margin-block: 0.2rem 0.4rem;
  padding: 0.6rem;
  border-radius: 50%;
  outline: 1px solid rgb(255 240 220 / 0.6);
  outline-offset: -4px;
  background: var(--wax);
  color: #fff6e6;
  font: 700 0.8rem/1.05 var(--font-heading);
  rotate: -10deg;
  animation: arrive 0.5s 0.75s backwards;
}

@keyframes arrive {
  from { opacity: 0; scale: 2.2; }
}

@media (prefers-reduced-motion: reduce) {
  .stars .won, .seal { animation: none; }
}

/* With no colors to go by, the chosen count is ringed and a star that isn't won is hollow. */
@media (forced-colors: active) {
  .choices input:checked + span { border: 2px solid; }

  .stars span:not(.won) {
    forced-color-adjust: none;
    color: Canvas;
    -webkit-text-stroke: 1.5px CanvasText;
  }
}
