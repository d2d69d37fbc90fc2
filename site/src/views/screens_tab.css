.screens {
  display: grid;
  grid-template-columns: repeat(auto-fit, minmax(min(100%, 30rem), 1fr));
  gap: 1rem;
  outline: 0;
}

h3 { font-size: 1.1rem; }
h3 small { font-weight: 400; }

.true-size {
  display: flex;
  flex-wrap: wrap;
  justify-content: center;
  padding: 12px;
  border-radius: 10px;
  background: var(--muted);
}

.diagram { overflow-x: auto; }
.arcs { display: block; width: 100%; height: 5.5rem; }

.arcs path {
  fill: none;
  stroke: var(--status-color);
  stroke-width: 1.5;
  vector-effect: non-scaling-stroke;
}

.arcs :is(.waiting, .requeued, .recheck) { stroke-width: 2; stroke-dasharray: 5 4; }
.arcs .confusable { stroke-width: 4; }

ul { display: flex; margin: 0.4rem 0 0; padding: 0; }

li {
  --icon-size: 36px;
  display: grid;
  flex: 1 1 0;
  align-content: start;
  justify-items: center;
  gap: 0.35rem;
  min-width: 0;
  margin: 0;
  color: var(--muted-foreground);
  font-size: clamp(0.56rem, 2vw, 0.68rem);
  line-height: 1.2;
  text-align: center;
  overflow-wrap: anywhere;
}

li :global(svg) { color: var(--foreground); }
