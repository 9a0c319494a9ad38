.time-bar { display: grid; gap: 0.3rem }
.total { display: flex; justify-content: space-between; gap: 1rem }
.total b { flex: none }
.bar { display: flex; height: 1.1rem; border-radius: 4px; overflow: hidden; background: var(--muted) }
.bar i { background: var(--tone) }
