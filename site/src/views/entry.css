/* This is where the page's other notices are, and looks as they do. */
.refusals {
  position: fixed;
  inset: auto 1rem 1rem;
  z-index: 1;
  width: fit-content;
  margin-inline: auto;
  padding-inline: 1em;
  border-radius: var(--radius);
  background: var(--foreground);
  color: var(--background);
}

.refusals > :global(*) { display: flex; align-items: center; justify-content: space-between; gap: 1em; margin-block: 0.3em }
.refusals :global(button) { min-height: 1.5rem; padding: 0; background: none; color: inherit; text-decoration: underline }

@media print {
  .refusals { display: none }
}
