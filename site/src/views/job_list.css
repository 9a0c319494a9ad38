.jobs { font-size: 0.85rem }
.jobs :global(:is(td, th)) { height: auto; padding: 0.25rem 0.3rem; white-space: normal }
.job { overflow-wrap: anywhere }
.job small { display: inline-block; color: var(--muted-foreground) }
.figure { white-space: nowrap }
