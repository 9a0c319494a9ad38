@import "stet/look";

@palette { color: #27488a; gray: warm }

:root {
  --font-size: 14px;
  --spacing: 3.5px;
  --gutter: 0.75rem;

  /* Each use of time has one color, wherever it's drawn. */
  --work: light-dark(#27488a, #93b2f2);
  --walk: light-dark(#d9820b, #f0a73e);
  --wait: light-dark(#c2303f, #f5808b);
  --gain: light-dark(#14783f, #5fd18e);

  --floor: light-dark(#faf8f2, #1c1b19);
  --floor-line: light-dark(#e8e3d6, #302e2a);
}

.kind-grinder { --kind: light-dark(#46709f, #86aede) }
.kind-washer { --kind: light-dark(#15868f, #52c3cc) }
.kind-gauge { --kind: light-dark(#7d58ad, #b99be6) }
.kind-rack { --kind: light-dark(#94703f, #cfab78) }
.kind-obstacle { --kind: light-dark(#6f6b64, #a9a49b) }

html { scrollbar-gutter: stable }
h1, h2, h3, p, ul, dl, figure { margin: 0 }

.work { --tone: var(--work) }
.walk { --tone: var(--walk) }
.wait { --tone: var(--wait) }

.better { color: var(--gain); font-weight: 600 }
.worse { color: var(--wait); font-weight: 600 }

.panel {
  min-width: 0;
  padding: 0.9rem;
  border: 1px solid var(--border);
  border-radius: var(--radius);
  background: var(--card);
}

.panel h2 { font-size: 0.95rem }

/* A key to a drawing's colors. */
.key { display: flex; flex-wrap: wrap; gap: 0.1rem 0.8rem; padding: 0; list-style: none; font-size: 0.78rem }
.key li { display: flex; align-items: center; gap: 0.3rem; margin: 0 }
.key li::before { content: ""; width: 0.6rem; height: 0.6rem; border-radius: 2px; background: var(--tone) }

.fields { display: grid; grid-template-columns: repeat(2, minmax(0, 1fr)); gap: 0.6rem }
.fields .whole { grid-column: 1 / -1 }
.fields label { gap: 0.15rem; color: var(--muted-foreground); font-size: 0.8rem }
.fields :is(input, select) { width: 100%; min-width: 0; color: var(--foreground) }

/* A time that's kept, but doesn't count. */
.unused input[inputmode] { color: var(--muted-foreground); background: var(--muted); text-decoration: line-through }

@page { margin: 10mm }

@media print {
  html, body { background: white }
}
