.redraws {
  display: grid;
  grid-template-columns: repeat(auto-fill, minmax(min(100%, 19rem), 1fr));
  gap: 1rem;
  margin: 0;
  padding: 0;
  outline: 0;
}

.redraws > li { grid-template-rows: auto 1fr auto; margin: 0; }
.redraws header { --icon-size: 64px; display: flex; align-items: center; gap: 1rem; }
.redraws h3 { font-size: 1.15rem; }
.redraws span { display: flex; }

.partners {
  display: grid;
  align-content: start;
  gap: 0.5rem;
  margin: 0;
  padding: 1rem 0 0;
  border-top: 1px solid var(--border);
}

.partners li { --icon-size: 30px; display: flex; align-items: center; gap: 0.75rem; margin: 0; }
.partners small { display: block; color: var(--muted-foreground); }

.stuck { border-color: var(--status-color); }
.stuck h3 { color: var(--status-color); }
.stuck p { flex: 1 1 12rem; }

.stuck button {
  max-width: 100%;
  height: auto;
  padding-block: 0.25rem;
  white-space: normal;
  overflow-wrap: anywhere;
}

.spared-icons ul {
  display: grid;
  grid-template-columns: repeat(auto-fill, minmax(min(100%, 17rem), 1fr));
  gap: 0.5rem;
  margin: 0;
  padding: 0;
  outline: 0;
}

.spared-icons li {
  --icon-size: 30px;
  display: flex;
  align-items: center;
  gap: 0.75rem;
  margin: 0;
  padding: 0.5rem 0.75rem;
  border: 1px solid var(--border);
  border-radius: 12px;
}

.spared-icons button { flex: none; }
