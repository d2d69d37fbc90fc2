.tiles {
  display: grid;
  grid-template-columns: repeat(auto-fill, minmax(6.5rem, 1fr));
  gap: 0.5rem;
  padding: 0;
  list-style: none;
}

.tile {
  --icon-size: 40px;
  position: relative;
  display: grid;
  align-content: start;
  justify-items: center;
  gap: 0.5rem;
  width: 100%;
  height: 100%;
  padding: 1.1rem 0.25rem 0.7rem;
  border: 1px solid var(--border);
  border-radius: 12px;
  background: var(--paper);
  text-align: center;
}

.name { font-size: 0.75rem; color: var(--muted-foreground); overflow-wrap: anywhere; }
.name:is(.danger, .warning) { margin-top: -0.5rem; color: var(--first-ink); font-weight: 600; }
.name.spared { margin-top: -0.5rem; color: var(--second-ink); font-weight: 600; }
.lock { position: absolute; inset: 0.3rem 0.4rem auto auto; color: var(--muted-foreground); }

.tile:hover { border-color: var(--foreground); }
.tile.confusable { border-color: var(--status-color); color: var(--status-color); }
