.grid rect { fill: var(--floor) }
.grid line { stroke: var(--floor-line); vector-effect: non-scaling-stroke }
.grid text { fill: var(--muted-foreground); font-size: 12px }

.body {
  fill: color-mix(in oklab, var(--kind) 20%, var(--card));
  stroke: var(--outline, var(--kind));
  stroke-width: calc(var(--outline-width, 2) * 1px * var(--zoom));
  stroke-dasharray: var(--outline-dashes, none);
}

.kind-obstacle .body { stroke: var(--outline, none); rx: 2px }

.nameplate {
  height: 100%;
  padding: 2px 4px;
  display: flex;
  flex-direction: column;
  align-items: center;
  justify-content: safe center;
  gap: 0.25em;
  overflow: hidden;
  overflow-wrap: anywhere;
  font-size: 18px;
  font-weight: 600;
  line-height: 1.1;
  text-align: center;
}

.nameplate.tight { font-size: 15px }
.nameplate :global(svg) { flex: none; width: 2em; height: 2em; color: var(--kind); stroke-width: 1.5 }
.kind-obstacle .nameplate { font-weight: 400 }

.leader { stroke: var(--work); stroke-width: calc(2px * var(--zoom)); stroke-linecap: round; pointer-events: none }
.spot circle { fill: var(--spot, var(--work)); stroke: var(--floor); stroke-width: 3 }
.spot .reach { fill-opacity: 0.12; stroke: var(--outline, none) }

.spot text {
  fill: var(--card);
  font-size: 20px;
  font-weight: 700;
  text-anchor: middle;
  dominant-baseline: central;
}

.walking-loop, .side-trips { pointer-events: none }
.footprint { fill: var(--walk) }

/* The line gets stronger as the footprints get too small to show the way. */
polyline {
  fill: none;
  stroke: var(--walk);
  stroke-width: calc(6px * var(--zoom) - 4px);
  stroke-linejoin: round;
  opacity: calc(0.6 * var(--zoom));
}

/* A dash is centered on the station, so that a way back along the way out doesn't fill its gaps. */
.side-trips polyline {
  stroke-width: calc(4px * var(--zoom));
  stroke-dasharray: calc(14px * var(--zoom)) calc(10px * var(--zoom));
  stroke-dashoffset: calc(7px * var(--zoom) - var(--way-out));
  opacity: 1;
}

.old-place { fill: none; stroke: var(--kind); stroke-width: calc(1.5px * var(--zoom)); stroke-dasharray: calc(6px * var(--zoom)); opacity: 0.6; pointer-events: none }
.old-place line { stroke-dasharray: 1 7; stroke-linecap: round; stroke-width: 2 }

.pace-tag { fill: var(--wait); pointer-events: none }
.pace-tag text { fill: var(--card); font-size: 14px; font-weight: 700; text-anchor: middle; dominant-baseline: central }
