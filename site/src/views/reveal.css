.reveal { display: grid; grid-template-columns: minmax(0, 1fr); gap: 0.5rem; max-width: 66rem; margin: 0 auto; }

.verdict { display: flex; flex-wrap: wrap; align-items: center; gap: 0.5rem 1rem; outline: none; }
.verdict h2 { font: 700 1.35rem var(--font-heading); }
.medal + div { flex: 1 1 12rem; }

.medal {
  display: grid;
  place-items: center;
  width: 4.5rem;
  height: 4.5rem;
  border: 5px double #b97a00;
  border-radius: 50%;
  background: radial-gradient(circle at 35% 30%, #fff0b8, #ffc61f);
  color: #3a2618;
  font: 700 1.5rem var(--font-heading);
}

.reveal :global([role="tab"]) { flex: 1; justify-content: center; padding-inline: 0; }
.reveal :global([role="tablist"]) { gap: 0; margin: 0; }
.reveal :global([role="tabpanel"]) { margin: 0; padding: 0; }

.sides, .story { display: grid; grid-template-columns: 1fr 1fr; gap: 0.5rem 1rem; }
.story { min-height: 8rem; padding: 0.75rem 0.25rem 0; }
.story p:only-child { grid-column: 1 / -1; text-align: center; }

figure { margin: 0; border-radius: 1rem; overflow: hidden; box-shadow: 0 3px 14px #3a261833; }
figcaption { padding: 0.35rem; color: inherit; font: 700 1rem var(--font-heading); text-align: center; }
canvas { display: block; width: 100%; aspect-ratio: 31 / 20; }
.side-mental { background: #5b4bb5; color: #fff; }
.side-truth { background: #4d2f1c; color: #fff3df; }

ul { display: grid; grid-template-columns: repeat(5, 20%); margin: 0; padding: 0.3rem 0; list-style: none; }
li { margin: 0; text-align: center; font-size: 0.8rem; }
li strong { font-size: 1.1rem; }

/* Side by side, the maps would be too small to read. */
@media (max-width: 40rem) {
  .sides, .story { grid-template-columns: 1fr; }
}
