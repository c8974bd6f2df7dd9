@import "stet/look";

@palette { color: #b9501f; gray: warm }

:root {
  --radius: 0.7rem;
  --font-sans: ui-rounded, "Trebuchet MS", "Liberation Sans", sans-serif;
  --font-heading: "Cooper Black", Georgia, "DejaVu Serif", serif;
  --paper: light-dark(#fffaf0, #2c231d);
  --tag: #5a2ea6;
}

html, body { background: light-dark(#f7ead2, #1c1612); }

h1, h2, h3, p { margin: 0; }

main { max-width: 90rem; margin: 0 auto; padding: 0 1rem 1rem; }

/* The yard gives up this much, so that a warning above it pushes nothing off the screen. */
main:has(> .link-warning) { --warning-height: 3.5rem; }

.top { display: flex; align-items: center; gap: 0.25rem 1.5rem; min-height: 4rem; }
.top h1 { font-size: 1.6rem; font-weight: 700; color: var(--primary-text); white-space: nowrap; }

.table { display: grid; grid-template-columns: minmax(0, 1fr) 20rem; gap: 1rem; }

aside { display: flex; flex-direction: column; gap: 0.75rem; }
.panel { padding: 0.85rem 1rem; border-radius: 1rem; background: var(--paper); box-shadow: 0 2px 10px #3a26181c; }
h2 { font-size: 1.05rem; font-weight: 700; }
h3 { font: 700 0.7rem var(--font-sans); letter-spacing: 0.06em; text-transform: uppercase; color: var(--muted-foreground); }

.score { margin-inline-start: auto; white-space: nowrap; }
.score strong { font: 700 1.5em var(--font-heading); }
.tools { display: flex; }

.rival { display: flex; align-items: center; gap: 0.6rem; }
.rival p { font-size: 0.85rem; line-height: 1.3; }
.portrait { width: 4.25rem; flex: none; }

@media (max-width: 52rem), (max-height: 30rem) and (min-width: 35.5rem) {
  main { padding: 0 0.5rem 0.5rem; }
  .top { min-height: 3rem; gap: 0.25rem; }
  .top h1 { font-size: min(1.15rem, 5.4vw); }
  .table { grid-template-columns: minmax(0, 1fr); gap: 0.5rem; }
  .tools button { min-width: 0; padding-inline: 0.55rem; }
  .tools span { display: none; }
  .score { font-size: 0.75rem; }
  aside .rival { order: 1; }
}

/* On a phone that's on its side, the yard takes the whole height, and all else goes beside it. */
@media (max-height: 30rem) and (min-width: 35.5rem) {
  main:has(> .table) {
    display: grid;
    grid-template: auto auto 1fr / minmax(0, 1fr) clamp(15.5rem, 42vw, 19.5rem);
    column-gap: var(--margin);
    padding: 0 var(--margin) var(--margin);
  }

  main { --margin: 0.25rem; --button-height: clamp(2.5rem, 13.5dvh, 2.75rem); }
  .table { display: contents; }
  .top { min-height: 0; }
  .top h1 { font-size: min(1.15rem, 2.4vw); line-height: 1; white-space: normal; }
  .tools button { min-height: var(--button-height); }
  aside { grid-area: 3 / 2; gap: 0.5rem; }
  .panel { padding: clamp(0.3rem, 5dvh - 0.6rem, 0.6rem) min(0.75rem, 1.5vw); }
}
