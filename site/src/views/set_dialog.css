.ways { display: grid; grid-template-columns: repeat(3, minmax(0, 1fr)); gap: 0.5rem; }

.ways :global(button) {
  flex-direction: column;
  gap: 0.6rem;
  height: auto;
  padding: 1.25rem 0.25rem;
}

.ways :global(svg) { width: 1.75rem; height: 1.75rem; color: var(--first-ink); }
