.review {
  display: grid;
  grid-template-columns: minmax(0, 1fr) 23rem;
  align-items: start;
  gap: 1rem;
}

@media (max-width: 56rem) {
  .review { grid-template-columns: minmax(0, 1fr); }
}

.tally {
  display: flex;
  flex-wrap: wrap;
  align-items: baseline;
  justify-content: space-between;
  gap: 0.5rem;
}

.tally progress { width: 100%; }

.queue { max-height: 21rem; margin: 0 -0.5rem; padding: 0; overflow-y: auto; list-style: none; }
.queue li { margin: 0; }

/* Sharp pictures beside a flash would spoil the glance. These keep their room. */
.flashing :global(.pair-picture) { visibility: hidden; }

.queue button {
  display: flex;
  justify-content: start;
  align-items: center;
  gap: 0.75rem;
  width: 100%;
  padding: 0.5rem;
  border-radius: 8px;
}

.queue button:is(:hover, [aria-current]) { --paper: var(--muted); background: var(--paper); }

.about { display: grid; min-width: 0; text-align: start; }
.names { overflow: hidden; font-size: 0.9rem; text-overflow: ellipsis; white-space: nowrap; }
small { color: var(--muted-foreground); }
b { color: var(--status-color); }
