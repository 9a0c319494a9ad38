.top-bar {
  display: flex;
  flex-wrap: wrap;
  align-items: center;
  gap: 0.25rem 2rem;
  padding: 0.4rem 1rem;
  border-bottom: 1px solid var(--border);
  background: var(--card);
}

h1 { display: flex; align-items: center; gap: 0.5rem; font-size: 1.1rem }
h1 :global(svg) { width: 1.4em; height: 1.4em; color: var(--walk) }

main { display: grid; grid-template-columns: minmax(0, 1fr); gap: var(--gutter); max-width: 110rem; margin: auto; padding: var(--gutter) }
main :global([role="tabpanel"]) { margin: 0; padding: 0 }

.editor {
  display: grid;
  gap: var(--gutter);
  align-items: start;
  grid-template:
    "inputs drawing results" auto
    "inputs chart results" 1fr
    / 19.5rem minmax(0, 1fr) 19.5rem;
}

.drawing { grid-area: drawing; display: grid; gap: 0.6rem }
.chart { grid-area: chart; display: grid; gap: 0.4rem }
.chart header { justify-content: space-between }
.inputs { grid-area: inputs; display: grid; gap: var(--gutter) }
.tools { margin-inline-start: auto; gap: 0.25rem }

/* A piece's name mustn't get between the pointer and what it covers. */
main:has(:global(#floor):hover) ~ :global(.tip) { pointer-events: none }

@media (max-width: 76rem) {
  .editor {
    grid-template:
      "drawing drawing" auto
      "inputs results" auto
      "chart chart" auto
      / minmax(0, 1fr) minmax(0, 1fr);
  }
}

@media (56rem < width <= 76rem) {
  .editor {
    grid-template:
      "drawing results" auto
      "chart results" auto
      "inputs results" 1fr
      / minmax(0, 1fr) 19.5rem;
  }

  .inputs { grid-template-columns: repeat(auto-fit, minmax(18rem, 1fr)); align-items: start }
}

@media (max-width: 42rem) {
  .editor { grid-template: "drawing" "results" "inputs" "chart" / minmax(0, 1fr) }
  .drawing { padding: 0.5rem }
  .top-bar { justify-content: space-between; column-gap: 0.5rem; padding-inline: var(--gutter) }
  h1 { font-size: 0.9rem }
  .tools { flex: 1 1 100%; justify-content: space-between; gap: 0 }
  .tools :global(button.ghost:not(.icon)) { padding-inline: 0.4rem }
}

@media print {
  .top-bar { display: none }
  main { padding: 0 }
}
