@import "stet/look";
@import "./layouts.css";

@palette { color: #b9501f; gray: warm }

:root {
  --radius: 0.7rem;
  --font-sans: ui-rounded, "Trebuchet MS", "Liberation Sans", sans-serif;
  --font-heading: "Cooper Black", Georgia, "DejaVu Serif", serif;
  --paper: light-dark(#fffaf0, #2c231d);
  --tag: #5a2ea6;
}

html, body { background: light-dark(#f7ead2, #1c1612); }

h1, h2, h3, p { margin: 0; }

main { max-width: 90rem; margin: 0 auto; padding: 0 1rem 1rem; }

/* The height of `.stage` gives up this much, so that a warning above it pushes nothing off the screen. */
main { --warning-height: 0rem; }
main:has(> .link-warning) { --warning-height: 3.5rem; }

.top { display: flex; align-items: center; gap: 0.25rem 1.5rem; min-height: 4rem; }
.top h1 { font-size: 1.6rem; font-weight: 700; color: var(--primary-text); white-space: nowrap; }

.table { display: grid; grid-template-columns: minmax(0, 1fr) 20rem; gap: 1rem; }

aside { display: flex; flex-direction: column; gap: 0.75rem; }
.panel { padding: 0.85rem 1rem; border-radius: 1rem; background: var(--paper); box-shadow: 0 2px 10px #3a26181c; }
h2 { font-size: 1.05rem; font-weight: 700; }
h3 { font: 700 0.7rem var(--font-sans); letter-spacing: 0.06em; text-transform: uppercase; color: var(--muted-foreground); }

.score { margin-inline-start: auto; white-space: nowrap; }
.score strong { font: 700 1.5em var(--font-heading); }
.tools { display: flex; }

.rival { display: flex; align-items: center; gap: 0.6rem; }
.rival p { font-size: 0.85rem; line-height: 1.3; }
.portrait { width: 4.25rem; flex: none; }
