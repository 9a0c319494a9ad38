.results { grid-area: results; display: grid; gap: var(--gutter); align-content: start }

.verdict {
  display: grid;
  gap: 0.4rem;
  align-content: start;
  min-height: 7.5rem;
  padding: 0.9rem;
  border-radius: var(--radius);
  background: var(--tone);
  color: var(--card);
  overflow-wrap: anywhere;
  transition: background-color 0.2s;
}

.verdict h2 { display: flex; align-items: center; gap: 0.5rem; font-size: 1.1rem; color: inherit }

.figures { display: flex; flex-wrap: wrap; justify-content: space-between; gap: 0.5rem }
.paired > * { flex: 1 1 45% }
.figures div { display: block }
dt { color: var(--muted-foreground); font-size: 0.8rem }
dd { margin: 0; font-variant-numeric: tabular-nums }
.amount { font-size: 1.7rem; font-weight: 700; line-height: 1.2; letter-spacing: -0.02em }
