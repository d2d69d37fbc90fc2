details.block { display: block; padding-block: 0.5rem; }
details[open] { padding-bottom: 1.25rem; }

.comparisons {
  display: grid;
  grid-template-columns: repeat(3, 1fr);
  gap: 6%;
  margin-block: 0.5rem 1rem;
}

figure { display: grid; grid-template-columns: 1fr 1fr; gap: 0.4rem; margin: 0; }
figure :global(svg) { display: block; width: 100%; height: auto; outline: 1px solid var(--border); }
figcaption, .overlay { grid-column: 1 / -1; }
figcaption b { color: var(--foreground); }

.overlay { display: grid; }
.overlay > span { grid-area: 1 / 1; }
.shared { opacity: 0.3; }

/* Enlarged pictures would spoil the glance. These keep their room, so that nothing moves. */
.flashing :global(svg) { visibility: hidden; }
