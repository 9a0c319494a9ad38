.player { flex: 1 1 28rem; min-width: 0; display: flex; flex-wrap: wrap; align-items: center; gap: 0.5rem }
button { width: 5.5rem }
select { width: auto }
input { flex: 1 1 3rem; min-width: 0 }

.caption {
  width: 13.5rem;
  font-size: 0.8rem;
  overflow: hidden;
  white-space: nowrap;
  text-overflow: ellipsis;
  color: var(--muted-foreground);
  font-variant-numeric: tabular-nums;
}

.scene { pointer-events: none }
.running { fill: var(--kind) }
.track { opacity: 0.25 }

.is-work { --tone: var(--work) }
.is-walk { --tone: var(--walk) }
.is-wait { --tone: var(--wait) }

.person { fill: var(--tone) }
.halo { fill: color-mix(in oklab, var(--tone) 20%, var(--card)); stroke: var(--tone) }
.arms { stroke: var(--tone); stroke-width: 9; stroke-linecap: round }
.cap { fill: white; stroke: #333; stroke-width: 1.5 }
