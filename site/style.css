@import "stet/look";

@palette { color: #d81e5b; gray: warm; buttons: ink }

:root {
  --font-size: 15px;
  --night: #1a1618;

  /* The two icons of a pair keep these colors wherever they're compared. */
  --first-ink: light-dark(#d81e5b, #ff6b9d);
  --second-ink: light-dark(#007fa3, #4fd8f5);

  /* The color behind an icon, which its cutouts are painted in. */
  --paper: var(--card);
  --icon-size: 24px;
}

html, body { background: light-dark(#f6f4f0, #100e0c); }

.app { max-width: 74rem; margin-inline: auto; padding: 0 clamp(0.75rem, 3vw, 2rem) 4rem; }
.panel { display: grid; grid-template-columns: minmax(0, 1fr); gap: 1.25rem; margin-top: 1.25rem; }

.masthead {
  display: flex;
  flex-wrap: wrap;
  align-items: center;
  gap: 0.25rem;
  padding-block: 1rem 0.5rem;
}

.masthead h1 {
  display: flex;
  align-items: center;
  gap: 0.5rem;
  margin: 0 auto 0 0;
  font-size: clamp(0.95rem, 3vw, 1.2rem);
  letter-spacing: -0.02em;
}

.logo { width: 1.75em; }

.heading { display: flex; flex-wrap: wrap; align-items: center; gap: 0.5rem; }
.heading hgroup { flex: 1 1 18rem; }
.heading h2 { font-size: 1.4rem; letter-spacing: -0.02em; }

.vector { flex: none; width: var(--icon-size); height: var(--icon-size); }
.vector .cutout { color: var(--paper); }
.pixels { flex: none; fill: currentColor; shape-rendering: crispEdges; }
.first-ink { color: var(--first-ink); }
.second-ink { color: var(--second-ink); }
.pair-picture { display: inline-flex; flex: none; gap: 0.4rem; vertical-align: middle; }

.count {
  min-width: 1.6em;
  padding-inline: 0.4em;
  border-radius: 1em;
  font-size: 0.75rem;
  text-align: center;
  background: var(--first-ink);
  color: var(--background);
}

.block {
  --background: var(--card);
  display: grid;
  grid-template-columns: minmax(0, 1fr);
  align-content: start;
  gap: 1rem;
  padding: clamp(1rem, 2vw, 1.5rem);
  border: 1px solid var(--border);
  border-radius: 16px;
  background: var(--paper);
}

.block :is(h2, h3, p) { margin: 0; overflow-wrap: anywhere; }

.all-done { justify-items: center; gap: 0.75rem; padding-block: 4rem; text-align: center; }
.all-done > svg { width: 3rem; height: 3rem; color: var(--second-ink); }
.all-done p { color: var(--muted-foreground); }

.waiting { --status-color: light-dark(#a15c00, #f5b84a); }
.requeued, .recheck { --status-color: light-dark(#6d3fd1, #b79bff); }
.confusable { --status-color: light-dark(#c81e3c, #ff7d8f); }
.distinct { --status-color: light-dark(#12784a, #5ad69a); }
.unasked { --status-color: var(--muted-foreground); }

.verdict {
  padding: 0.15rem 0.6rem;
  border-radius: 1rem;
  background: color-mix(in srgb, var(--status-color) 11%, transparent);
  color: var(--status-color);
  font-size: 0.8rem;
  font-weight: 600;
  white-space: nowrap;
}

dialog.roomy {
  --paper: var(--popover);
  width: min(var(--dialog-width, 44rem), 100vw - 1rem);
  max-width: none;
}

dialog h2 { overflow-wrap: anywhere; }
footer .apart { margin-inline-end: auto; }
