h3 { margin: 0; font-size: 0.95rem; }
small, del { color: var(--muted-foreground); font-size: 0.8rem; font-weight: 400; }

.preview {
  --paper: var(--muted);
  display: grid;
  grid-template-columns: repeat(3, 1fr);
  gap: 1rem;
  padding: 1.25rem 1rem 0.75rem;
  border-radius: 12px;
  background: var(--paper);
}

.preview figure { margin: 0; text-align: center; }
.preview figcaption { color: var(--muted-foreground); font-size: 0.8rem; }
.preview :global(svg) { width: 100%; height: auto; }

.neighbors { display: grid; gap: 0.6rem; margin: 0; padding: 0; }
.neighbors li { --icon-size: 32px; display: flex; align-items: center; gap: 0.6rem; margin: 0; }
.neighbors :global(svg) { color: var(--second-ink); }
.neighbors p { flex: 1; margin: 0; overflow-wrap: anywhere; }

.starting-points {
  display: grid;
  grid-template-columns: repeat(auto-fill, minmax(min(4.75rem, 17%), 1fr));
  gap: 0.4rem;
}

.starting-points button {
  --icon-size: 36px;
  display: grid;
  justify-items: center;
  gap: 0.3rem;
  padding: 0.7rem 0 0.5rem;
  border: 1px solid var(--border);
  border-radius: 10px;
  background: var(--paper);
  font-size: 0.8rem;
}

.starting-points button:hover { border-color: var(--input); }
.starting-points button[aria-pressed="true"] { border-color: var(--first-ink); }
