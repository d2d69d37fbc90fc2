.spotlight {
  --paper: var(--night);
  display: grid;
  grid-template-columns: repeat(auto-fit, minmax(min(100%, 22rem), 1fr));
  align-items: center;
  gap: 1.5rem 3rem;
  padding: clamp(1.25rem, 3.5vw, 2.5rem);
  border: 0;
  border-radius: 20px;
  background: var(--paper);
  color: var(--foreground);
}

.pitch { display: grid; justify-items: start; gap: 1rem; }

h2 {
  margin: 0;
  font-size: clamp(1.6rem, 3.4vw, 2.5rem);
  line-height: 1.1;
  letter-spacing: -0.03em;
}

em { display: block; font-style: normal; color: var(--first-ink); }
p { margin: 0; max-width: 28rem; font-size: 1.05rem; color: var(--muted-foreground); }
/* Each moves to the next line whole, and wraps only if it's longer than a line. */
b { display: inline-block; color: var(--foreground); overflow-wrap: anywhere; }

.melt { display: grid; grid-template-columns: repeat(4, 1fr); gap: 0.75rem 5%; text-align: center; }
.melt > div { display: contents; }
.melt :global(svg) { width: 100%; height: auto; }
small { color: var(--muted-foreground); }
