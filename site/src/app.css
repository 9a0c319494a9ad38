.top-bar {
  display: flex;
  flex-wrap: wrap;
  align-items: center;
  gap: 0.25rem 2rem;
  padding: 0.4rem 1rem;
  border-bottom: 1px solid var(--border);
  background: var(--card);
}

h1 { display: flex; align-items: center; gap: 0.5rem; font-size: 1.1rem }
h1 :global(svg) { width: 1.4em; height: 1.4em; color: var(--walk) }

main { max-width: 110rem; margin: auto; padding: var(--gutter) }
main :global([role="tabpanel"]) { margin: 0; padding: 0 }

.editor {
  display: grid;
  gap: var(--gutter);
  align-items: start;
  grid-template:
    "inputs drawing results" auto
    "inputs chart results" 1fr
    / 19.5rem minmax(0, 1fr) 19.5rem;
}

.drawing { grid-area: drawing; display: grid; gap: 0.6rem }
.chart { grid-area: chart; display: grid; gap: 0.4rem }
.chart header { justify-content: space-between }
.inputs { grid-area: inputs; display: grid; gap: var(--gutter) }
.tools { margin-inline-start: auto; gap: 0.25rem }

@media print {
  .top-bar { display: none }
}
