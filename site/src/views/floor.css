/* The drawing has to fill this element exactly, since a pointer's place is worked out from its width. */
.floor {
  display: block;
  width: min(100%, max(54vh, 22rem) * var(--shape));
  margin-inline: auto;
  outline: none;
  box-shadow: 0 0 0 2px var(--floor-line);
  border-radius: 2px;
  user-select: none;
  overflow: visible;
}

.movable { cursor: grab; outline: none }
.movable:active { cursor: grabbing }
.movable:hover { --outline-width: 3.5 }
.movable[aria-pressed="true"], .movable:focus-visible { --outline: var(--foreground); --outline-width: 4 }
.movable[aria-pressed="false"]:focus-visible { --outline-dashes: calc(10px * var(--zoom)) calc(6px * var(--zoom)) }
.blocked { --spot: var(--wait); --outline: var(--wait) }

.refused {
  fill: var(--wait);
  fill-opacity: 0.15;
  stroke: var(--wait);
  stroke-width: calc(3px * var(--zoom));
  stroke-dasharray: 8 6;
  pointer-events: none;
}
