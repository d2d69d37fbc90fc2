dialog.editor { --code-min-height: 11rem; --code-max-height: 11rem; --dialog-width: 58rem; }

.halves {
  display: grid;
  grid-template-columns: minmax(0, 1fr) 21rem;
  align-items: start;
  gap: 1.5rem;
}

@media (max-width: 48rem) {
  .halves { grid-template-columns: minmax(0, 1fr); }
}

.identity {
  display: grid;
  grid-template-columns: minmax(0, 1fr) auto;
  align-items: center;
  gap: 1rem;
}

.outcome { min-height: 1lh; margin: 0; }
