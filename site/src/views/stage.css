.viewport {
  display: grid;
  align-content: space-between;
  justify-items: center;
  height: 17rem;
  padding: 1.25rem;
  border-radius: 12px;
  background: radial-gradient(var(--border) 1px, transparent 1.5px) center / 16px 16px, var(--muted);
}

.conditions { display: flex; gap: 0.25rem; margin: 0; padding: 0; list-style: none; }

.conditions li {
  margin: 0;
  padding: 0.15rem 0.75rem;
  border-radius: 1rem;
  font-size: 0.85rem;
  color: var(--muted-foreground);
}

.conditions [aria-current] { background: var(--paper); color: var(--foreground); }

.toolbar {
  display: flex;
  justify-content: center;
  width: min(100%, 18rem);
  padding-block: 18px;
  border: 1px solid var(--border);
  border-radius: 12px;
  background: var(--paper);
  box-shadow: 0 8px 24px rgb(0 0 0 / 0.1);
}

/* A tick under each slot tells the eye where to wait. */
.slot { position: relative; display: flex; }

.slot::after {
  content: "";
  position: absolute;
  inset: auto 0 -18px;
  height: 2px;
  background: var(--input);
}

.prompt { margin: 0; text-align: center; font-weight: 500; }

/* The longest prompt wraps here, and nothing should move when a flash begins. */
@media (max-width: 32rem) {
  .prompt { min-height: 2lh; }
}

.answers { display: grid; grid-template-columns: 1fr 1fr; gap: 0.75rem; }

.answers button {
  height: 3.25rem;
  border: 1.5px solid var(--status-color);
  background: color-mix(in srgb, var(--status-color) 7%, var(--paper));
  color: var(--status-color);
  font-size: 1.05rem;
  font-weight: 600;
  transition: opacity 150ms;
}

.answers button:hover { background: color-mix(in srgb, var(--status-color) 14%, var(--paper)); }
.answers [aria-disabled="true"] { opacity: 0.4; }
