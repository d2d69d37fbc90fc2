form { --code-min-height: 9rem; --code-max-height: 14rem; }

.previews {
  display: flex;
  flex-wrap: wrap;
  gap: 0.75rem;
  max-height: 11rem;
  margin: 0;
  padding: 0;
  overflow-y: auto;
}

.previews li { display: grid; margin: 0; overflow-wrap: anywhere; }

.preview {
  --icon-size: 40px;
  align-content: start;
  justify-items: center;
  width: 5rem;
  font-size: 0.75rem;
  text-align: center;
}

.problem { order: -1; width: 100%; font-size: 0.9rem; }

.choices { display: flex; flex-flow: row wrap; gap: 0.5rem 1.25rem; }
