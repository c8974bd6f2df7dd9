.turn { display: flex; flex-direction: column; gap: 0.6rem; min-height: 19.5rem; outline: none; }
h2 { display: flex; justify-content: space-between; align-items: baseline; gap: 0.5rem; }
h2 small { font: 0.8rem var(--font-sans); white-space: nowrap; }
[role="status"] { min-height: 2.6em; line-height: 1.3; scroll-margin-block: 0.5rem; }
[role="status"] b { color: light-dark(var(--tag), #cdb4ff); }

.cards { display: flex; justify-content: space-between; align-items: start; }
.mouth { display: grid; grid-template-columns: 1fr 1fr; gap: 0.6rem; }
.mouth h3 { grid-column: span 2; }
.waiting { display: grid; gap: 0.2rem; }
.waiting h3 { margin-bottom: 0.4rem; }

.sock { background: #ffc9cf; }
.bone { background: #c3e2f7; }
.ball { background: #d3eeb0; }

.face {
  display: flex;
  align-items: center;
  justify-content: center;
  flex-direction: column;
  gap: 0.3rem;
  width: 5.75rem;
  height: 7rem;
  padding: 0;
  border: 4px solid #fff;
  border-radius: 0.7rem;
  box-shadow: 0 2px 6px #3a261855;
  color: #3a2618;
  font-size: 0.8rem;
  font-weight: 700;
  transition: translate 0.15s, rotate 0.15s;
}

.face :global(.thing) { width: 4rem; }
.face[aria-pressed="true"] { translate: 0 -3px; rotate: -2deg; box-shadow: 0 0 0 3px var(--primary), 0 6px 10px #3a261855; }
.face.vacant { border: 2px dashed var(--border); box-shadow: none; }

.find { display: grid; place-items: center; width: 4.5rem; height: 2.2rem; border: 2px solid #fff; border-radius: 0.5rem; }
.find :global(.thing) { width: 2.1rem; }
.golden { border-color: #ffb400; }

.face, .find { position: relative; }

.tag {
  position: absolute;
  top: -0.45rem;
  left: -0.5rem;
  padding: 0 0.3rem;
  border: 1px solid #fff;
  border-radius: 0.35rem;
  background: var(--tag);
  color: #fff;
  font-size: 0.8rem;
  font-weight: 700;
  line-height: 1.3;
}

.choices { display: flex; gap: 0.5rem; margin-top: auto; }
.choices button { flex: 1; min-height: 2.75rem; padding-inline: 0.5rem; }
.choices .undo { flex: 0 0 2.75rem; }
.choices [aria-pressed="true"] { background: var(--primary); color: var(--primary-foreground); }

@media (max-width: 52rem), (max-height: 30rem) and (min-width: 35.5rem) {
  .turn { min-height: 14rem; gap: 0.4rem; }
  .cards { gap: 0.5rem; }
  [role="status"] { min-height: 0; }
  .face { height: 4.25rem; width: min(6.5rem, 50vw - 4.75rem); gap: 0; }
  .face :global(.thing) { width: 2.6rem; }
}

/* On its side, all of this shrinks with the screen, so that the longest prompt fits 568 by 290. */
@media (max-height: 30rem) and (min-width: 35.5rem) {
  .turn { gap: clamp(0.25rem, 3dvh - 0.3rem, 0.4rem); font-size: clamp(0.8125rem, min(4.2dvh, 2.5vw), 1em); }
  h2 { font-size: 1.1em; line-height: 1.2; }
  h3 { line-height: 1; }
  [role="status"] { line-height: 1.2; }
  .mouth { flex: 0 0 55%; gap: 0.4rem; }
  .face { width: 100%; height: clamp(3.4rem, 18dvh, 4.25rem); border-width: 2px; font-size: 0.7rem; line-height: 1; white-space: normal; }
  .face :global(.thing) { width: clamp(2rem, 11dvh, 2.6rem); }
  .waiting { flex: 1; grid-template-columns: repeat(3, minmax(0, 1fr)); gap: 0.4rem 0.1rem; }
  .waiting h3 { grid-column: span 3; margin: 0; }
  .find { width: auto; height: 3.4rem; }
  .find :global(.thing) { width: 100%; }
  .tag { left: -0.35rem; font-size: 0.7rem; line-height: 1.2; }
  .choices { gap: 0.35rem; }
  .choices button { min-height: var(--button-height); padding-inline: 0.25rem; font-size: inherit; }
}
