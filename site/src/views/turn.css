/* site/layouts.css changes many of these sizes for narrow and sideways screens. */
.turn { display: flex; flex-direction: column; gap: 0.6rem; min-height: 19.5rem; outline: none; }
h2 { display: flex; justify-content: space-between; align-items: baseline; gap: 0.5rem; }
h2 small { font: 0.8rem var(--font-sans); white-space: nowrap; }
[role="status"] { min-height: 2.6em; line-height: 1.3; scroll-margin-block: 0.5rem; }
[role="status"] b { color: light-dark(var(--tag), #cdb4ff); }

.cards { display: flex; justify-content: space-between; align-items: start; }
.mouth { display: grid; grid-template-columns: 1fr 1fr; gap: 0.6rem; }
.mouth h3 { grid-column: span 2; }
.waiting { display: grid; gap: 0.2rem; }
.waiting h3 { margin-bottom: 0.4rem; }

.sock { background: #ffc9cf; }
.bone { background: #c3e2f7; }
.ball { background: #d3eeb0; }

.face {
  display: flex;
  align-items: center;
  justify-content: center;
  flex-direction: column;
  gap: 0.3rem;
  width: 5.75rem;
  height: 7rem;
  padding: 0;
  border: 4px solid #fff;
  border-radius: 0.7rem;
  box-shadow: 0 2px 6px #3a261855;
  color: #3a2618;
  font-size: 0.8rem;
  font-weight: 700;
  transition: translate 0.15s, rotate 0.15s;
}

.face :global(.thing) { width: 4rem; }
.face[aria-pressed="true"] { translate: 0 -3px; rotate: -2deg; box-shadow: 0 0 0 3px var(--primary), 0 6px 10px #3a261855; }
.face.vacant { border: 2px dashed var(--border); box-shadow: none; }

.find { display: grid; place-items: center; width: 4.5rem; height: 2.2rem; border: 2px solid #fff; border-radius: 0.5rem; }
.find :global(.thing) { width: 2.1rem; }
.golden { border-color: #ffb400; }

.face, .find { position: relative; }

.tag {
  position: absolute;
  top: -0.45rem;
  left: -0.5rem;
  padding: 0 0.3rem;
  border: 1px solid #fff;
  border-radius: 0.35rem;
  background: var(--tag);
  color: #fff;
  font-size: 0.8rem;
  font-weight: 700;
  line-height: 1.3;
}

.choices { display: flex; gap: 0.5rem; margin-top: auto; }
.choices button { flex: 1; min-height: 2.75rem; padding-inline: 0.5rem; }
.choices .undo { flex: 0 0 2.75rem; }
.choices [aria-pressed="true"] { background: var(--primary); color: var(--primary-foreground); }
