.pays { --tone: var(--gain); --inside: var(--gain) }
.idles { --tone: var(--muted-foreground); --inside: transparent }

.places { pointer-events: none; opacity: 0.5 }
circle { fill: var(--inside); stroke: var(--tone); stroke-width: 2 }

.advice { display: flex; flex-wrap: wrap; align-items: center; gap: 0.25rem 0.75rem; min-height: 1.9rem }
.advice p { color: var(--muted-foreground) }
.key li::before { border: 2px solid var(--tone); border-radius: 50%; background: var(--inside) }
button { margin-inline-start: auto }
