header, .station {
  display: grid;
  grid-template-columns: minmax(0, 1fr) 3.1rem 3.1rem;
  gap: 0.25rem;
  align-items: center;
}

header { margin-bottom: 0.4rem }
header small { text-align: end; color: var(--muted-foreground) }

.stations { gap: 0.2rem; margin-inline-start: -0.5rem }
.stations :global(li) { gap: 0; min-height: 0; padding: 0; border: none; box-shadow: none }
.station { flex: 1; min-width: 0 }

.name { display: flex; justify-content: start; align-items: center; gap: 0.35rem; padding: 0.2rem; line-height: 1.1; text-align: start; overflow-wrap: anywhere }
.name[aria-pressed="true"] { background: var(--accent); border-radius: var(--radius) }

.name b {
  flex: none;
  width: 1.25rem;
  border-radius: 50%;
  background: var(--work);
  color: var(--card);
  font-size: 0.75rem;
  line-height: 1.25rem;
  text-align: center;
}

.station :global(input) { width: 100%; min-width: 0; padding-inline: 0.3rem; text-align: end }
.job { grid-column: 1 / -1; margin: -0.2rem 0 0.1rem 1.8rem; line-height: 1.2; overflow-wrap: anywhere }
