.payoff { display: grid; gap: 0.5rem }
svg { width: 100%; max-width: 24rem }
text { fill: var(--muted-foreground); font-size: 11px; text-anchor: middle }

.ceiling { text-anchor: start }
.zone { fill: var(--tone); opacity: 0.13 }
.curve { fill: none; stroke: var(--tone); stroke-width: 2.5 }
.leader { stroke: var(--muted-foreground) }

.was circle { fill: var(--card); stroke: var(--muted-foreground); stroke-width: 1.5 }
.now circle { fill: var(--foreground); stroke: var(--card); stroke-width: 1.5 }
.now text { fill: var(--foreground); font-weight: 600 }
