form { --code-min-height: 9rem; --code-max-height: 9rem; }

.choices { display: flex; flex-flow: row wrap; gap: 0.5rem 1.25rem; }

.outcome { margin: 0; }
