header { gap: 0.4rem; }
header h2 { flex: 1; }
header select { width: auto; min-height: 2rem; height: 2rem; padding-block: 0; }

header, .slides { display: flex; align-items: center; justify-content: space-between; }

.slides .number {
  display: grid;
  place-items: center;
  width: 1.8rem;
  height: 1.8rem;
  border: 1px solid currentColor;
  border-radius: 50%;
}

.slides .unused { border-style: dashed; }
.slides [aria-pressed="true"] { border-color: transparent; background: var(--water); color: #fff; }

.ways { font-size: 0.9rem; color: var(--muted-foreground); }
.ways.settled { font-weight: 600; color: #1d6b3a; }

.by-hand { display: flex; align-items: center; gap: 0.4rem; font-size: 0.9rem; color: var(--wax); }
