h3, summary { margin: 0 0 0.5rem; font-size: 0.95rem; font-weight: 600; }
:is(h3, summary) small { font-weight: 400; }

.previews {
  display: flex;
  flex-wrap: wrap;
  gap: 0.75rem;
  max-height: 11rem;
  margin: 0;
  padding: 0;
  overflow-y: auto;
}

.previews li { display: grid; margin: 0; overflow-wrap: anywhere; }

.preview, .comparison {
  --icon-size: 40px;
  align-content: start;
  justify-items: center;
  font-size: 0.75rem;
  text-align: center;
}

.preview { width: 5rem; }

.comparison {
  gap: 0.35rem;
  width: min(9.5rem, 47%);
  padding: 0.5rem;
  border: 1px solid var(--border);
  border-radius: 12px;
}

.comparison label { font-size: inherit; }
.sides { display: flex; gap: 0.75rem; }
.sides figure { display: grid; justify-items: center; margin: 0; }
.sides figcaption { margin: 0; font-size: 0.7rem; }

.problem { width: 100%; font-size: 0.9rem; }

/* A batch may have hundreds of these, and most are scrolled out of sight. */
.preview, .comparison { content-visibility: auto; contain-intrinsic-block-size: auto 5rem; }
