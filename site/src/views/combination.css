.combination {
  display: grid;
  grid-template-columns: fit-content(32%) minmax(0, 1fr);
  gap: 0.6rem;
  padding: 28px 0.6rem 16px 0;
  font-size: 12px;

  /* The labels above the chart are drawn in its padding, which a page break would leave behind. */
  break-inside: avoid;
}

p { grid-column: 1 / -1; text-align: center }
ol { min-width: 0; margin: 0; padding: 0; list-style: none }
ol li { height: var(--row); margin: 0; line-height: var(--row); overflow: hidden; white-space: nowrap; text-overflow: ellipsis }

svg { width: 100%; overflow: visible }
text { fill: var(--tone, var(--muted-foreground)); font-size: 11px }
line { stroke: var(--tone, var(--border)) }

.axis text { text-anchor: middle }
.marker text { text-anchor: end; font-weight: 600; stroke: var(--card); stroke-width: 4; paint-order: stroke }
.cycle-line { --tone: var(--foreground) }
.takt-line { --tone: var(--gain) }

.run { --tone: var(--muted-foreground) }
.key li.run::before { width: 1rem; height: 0; border-top: 2px dashed var(--tone); border-radius: 0; background: none }

line.run { stroke-width: 1.5; stroke-dasharray: 4 3 }
line.walk { stroke-width: 3; stroke-linecap: round }
line.work, line.wait { stroke-width: 13 }
.playhead { stroke: var(--foreground); stroke-width: 5; opacity: 0.3 }
