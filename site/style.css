@import "stet/look";

@palette { color: #b9501f; gray: warm }

:root {
  --radius: 0.7rem;
  --font-sans: ui-rounded, "Trebuchet MS", "Liberation Sans", sans-serif;
  --font-heading: "Cooper Black", Georgia, "DejaVu Serif", serif;
  --paper: light-dark(#fffaf0, #2c231d);
}

body { background: light-dark(#f7ead2, #1c1612); }

main { max-width: 90rem; margin: 0 auto; padding: 0 1rem 1rem; }

.top { display: flex; align-items: center; gap: 0.25rem 1.5rem; min-height: 4rem; }
.top h1 { font-size: 1.6rem; font-weight: 700; color: var(--primary-text); white-space: nowrap; }

.table { display: grid; grid-template-columns: minmax(0, 1fr) 20rem; gap: 1rem; }

@media (max-width: 52rem) {
  main { padding: 0 0.5rem 0.5rem; }
  .top { min-height: 3rem; gap: 0.25rem; }
  .top h1 { font-size: 1.15rem; }
  .table { grid-template-columns: minmax(0, 1fr); gap: 0.5rem; }
}
