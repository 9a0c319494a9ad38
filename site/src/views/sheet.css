.report {
  display: grid;
  grid-template-columns: repeat(2, minmax(0, 1fr));
  gap: 1.25rem 2rem;
  align-items: start;
  max-width: 74rem;
  margin: auto;
  padding: 1.75rem;
  overflow-wrap: anywhere;
}

header, .findings, .alert { grid-column: 1 / -1 }
hgroup p { color: var(--muted-foreground); font-size: 0.8rem; letter-spacing: 0.08em; text-transform: uppercase }
.report h2 { font-size: 1.6rem }

.findings { display: flex; flex-wrap: wrap; gap: 2px; padding: 0; border-radius: var(--radius); overflow: hidden }

.findings li {
  flex: 1 1 13rem;
  display: flex;
  align-items: center;
  gap: 0.7rem;
  margin: 0;
  padding: 1rem;
  background: var(--work);
  color: var(--card);
  font-size: 1.15rem;
  font-weight: 600;
}

section { display: grid; gap: 0.6rem }
h3 { padding-bottom: 0.25rem; border-bottom: 2px solid var(--foreground); font-size: 1rem }
.floor { width: 100%; max-height: 28rem; overflow: visible }

.measures :global(:is(td, th)) { height: auto; padding: 0.3rem 0.5rem }
.changes li { margin: 0 0 0.15rem }

@media screen and (max-width: 48rem) {
  .report { grid-template-columns: minmax(0, 1fr); padding: 0.75rem }
}

@media print {
  .report { gap: 0.9rem 1.25rem; padding: 0; border: none; font-size: 12px; print-color-adjust: exact }
  .findings li { padding: 0.6rem; font-size: 0.95rem }
  section { gap: 0.3rem }
  button { display: none }

  /* The jobs need the room, if the sheet is to stay on one page. */
  .report:has(:global(.jobs)) { row-gap: 0.6rem }
  .report:has(:global(.jobs)) .measures :global(:is(td, th)) { padding-block: 0; font-size: 11px }
}
