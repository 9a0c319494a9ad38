.fields .mark { display: flex; align-items: center; align-self: end; gap: 0.4rem; min-height: 2.25rem; color: var(--foreground); font-size: 1em }
.fields .mark input { width: 1rem; flex: none; color: var(--card) }
