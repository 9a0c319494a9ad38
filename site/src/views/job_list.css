.jobs { font-size: 0.85rem }
.jobs :global(:is(td, th)) { height: auto; padding: 0.25rem 0.3rem; white-space: normal }
.job { overflow-wrap: anywhere }
.job small { display: inline-block; color: var(--muted-foreground) }
.figure { white-space: nowrap }

@media print {
  .jobs :global(:is(td, th)) { padding-block: 0; font-size: 11px }
  .jobs :global(th) { white-space: nowrap }
  .job small { font-size: inherit }
}
