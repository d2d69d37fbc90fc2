form { --code-min-height: 9rem; --code-max-height: 14rem; }

.bad-rows, .changes {
  max-height: 14rem;
  margin: 0;
  padding: 0;
  overflow-y: auto;
  font-size: 0.9rem;
  list-style: none;
  overflow-wrap: anywhere;
}

.changes li { display: flex; flex-wrap: wrap; justify-content: start; gap: 0.1rem 0.5rem; }
.outcome { margin: 0; }
