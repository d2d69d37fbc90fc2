@import "stet/look";

@palette { color: #d81e5b; gray: warm; buttons: ink }

:root {
  --font-size: 15px;
  --night: #17151c;

  /* The two icons of a pair keep these colors wherever they're compared. */
  --first-ink: light-dark(#d81e5b, #ff6b9d);
  --second-ink: light-dark(#007fa3, #4fd8f5);

  /* The color behind an icon, which its cutouts are painted in. */
  --paper: var(--card);
  --icon-size: 24px;
}

body { background: light-dark(#f6f4f0, #0e0d11); }

.app { max-width: 74rem; margin-inline: auto; padding: 0 clamp(0.75rem, 3vw, 2rem) 4rem; }
.panel { display: grid; grid-template-columns: minmax(0, 1fr); gap: 1.25rem; padding-top: 1.25rem; }

.masthead { display: flex; flex-wrap: wrap; align-items: center; gap: 0.25rem; padding-block: 1rem 0.5rem; }
.masthead h1 { display: flex; align-items: center; gap: 0.5rem; margin-inline-end: auto; }
.masthead h1 { font-size: clamp(0.95rem, 3vw, 1.2rem); letter-spacing: -0.02em; }
.logo { width: 1.75em; }

.heading { display: flex; flex-wrap: wrap; align-items: center; gap: 0.5rem; }
.heading hgroup { flex: 1 1 18rem; }
.heading h2 { font-size: 1.4rem; letter-spacing: -0.02em; }

.vector { flex: none; width: var(--icon-size); height: var(--icon-size); }
.vector .cutout { color: var(--paper); }
.pixels { flex: none; fill: currentColor; shape-rendering: crispEdges; }
.first-ink { color: var(--first-ink); }
.second-ink { color: var(--second-ink); }
