figure {
  margin: 0;
  border: 1px solid var(--border);
  border-radius: 12px;
  overflow: hidden;
  background: radial-gradient(var(--border) 1px, transparent 1px) 0 0 / 18px 18px, var(--canvas);
}

.scroller > :global(.frame) { container-type: inline-size; }

/* Fitted to a narrow screen, the text couldn't be read. So there the map scrolls sideways. */
@media (max-width: 56rem) {
  .scroller { overflow-x: auto; }
  .scroller > :global(.frame) { min-width: calc(var(--width) * 0.9px); }
}

/* The map scales as a whole. --unit is the size of one of the layout's units. */
.map {
  --unit: calc(100cqw / var(--width));
  position: relative;
  width: 100cqw;
  aspect-ratio: var(--width) / var(--height);
}

svg { position: absolute; inset: 0; width: 100%; height: 100%; }

.link { fill: none; stroke: var(--line); stroke-width: 1.5; transition: opacity 0.15s; }
.link.is-absence { stroke-dasharray: 4 4; }

.node {
  position: absolute;
  left: calc(var(--x) * var(--unit));
  top: calc(var(--y) * var(--unit));
  width: calc(172 * var(--unit));
  height: calc(56 * var(--unit));
  min-height: 0;
  padding: 0 calc(11 * var(--unit));
  display: grid;
  grid-template-columns: minmax(0, 1fr);
  align-content: center;
  gap: 0;
  border: 1px solid var(--line);
  border-radius: calc(9 * var(--unit));
  background: var(--card);
  font-size: calc(15 * var(--unit));
  line-height: 1.35;
  text-align: start;
  white-space: nowrap;
  transition: opacity 0.15s;
}

.node:hover { border-color: var(--primary); }
.node strong { font-weight: 600; overflow: hidden; text-overflow: ellipsis; }
.node small { font-size: 0.9em; color: var(--muted-foreground); }

.node small { display: flex; justify-content: space-between; }
.node.is-deleted strong { text-decoration: line-through; }

/* Each column changes color a moment after the one before it, so a change is seen to spread. */
.node.has-arrivals, .node.has-departures {
  border-color: var(--tone);
  background: var(--wash);
  animation: ripple 0.6s calc(var(--column) * 0.14s) backwards;
}

.node.has-arrivals { --tone: var(--gain); --wash: var(--gain-wash); }
.node.has-departures { --tone: var(--loss); --wash: var(--loss-wash); }
.node.has-arrivals.has-departures { --tone: var(--mixed); --wash: var(--mixed-wash); }

.node.is-emptied {
  --wash: #c22f3e;
  --loss: #fff;
  --muted-foreground: #fff;
  border-color: #c22f3e;
  color: #fff;
}

@keyframes ripple {
  from { opacity: 0.35; box-shadow: 0 0 0 0 var(--wash); }
  40% { opacity: 1; }
  to { box-shadow: 0 0 0 12px transparent; }
}

@media (prefers-reduced-motion: reduce) {
  .map .node { animation: none !important; }
}

.has-moves .link { opacity: 0.55; }
.has-moves .link.is-carrying { stroke: var(--primary-text); stroke-width: 2.25; opacity: 1; }

.map.is-tracing .node:not(.is-lit) { opacity: 0.35; }
.map.is-tracing .link:not(.is-lit) { opacity: 0.15; }

figcaption {
  display: flex;
  flex-wrap: wrap;
  gap: 0.25rem 1.25rem;
  margin: 0;
  padding: 0.5rem 1rem;
  border-top: 1px solid var(--border);
  background: var(--card);
  color: var(--muted-foreground);
  font-size: 0.8125rem;
}

.key {
  display: inline-block;
  width: 1.5rem;
  margin-inline-end: 0.5rem;
  border-top: 2px solid var(--line);
  vertical-align: middle;
}

.key.is-absence { border-top-style: dashed; }
.key.is-carrying { border-top: 3px solid var(--primary-text); }
