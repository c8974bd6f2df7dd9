/* site/layouts.css changes the stage's size and place for narrow and sideways screens. */
.stage {
  position: relative;
  display: flex;
  flex-direction: column;
  container-type: size;
  height: clamp(30rem, 100dvh - 5.25rem - var(--warning-height), min(56rem, 76vw));
  border-radius: 1rem;
  overflow: hidden;
  box-shadow: 0 6px 24px #3a261833;
}

/*
Below the holes go a name and its eyes, which never shrink past 2.1rem. So in a short yard the
picture stops early, and plain soil fills the rest. stage.stet sets the two variables, from the
figures in picture/layout.stet.
*/
canvas { width: 100%; height: min(100%, (100% - 2.1rem - 1.4cqh) * var(--picture-height) / var(--shaft-bottom)); }
.stage::after { content: ""; flex: 1; background: #4d2f1c; forced-color-adjust: none; }

/* Each hole's button lies over its strip of the picture. */
.holes { position: absolute; inset: 42% 0 0; display: grid; grid-template-columns: repeat(5, 20%); }

.hole {
  all: unset;
  display: flex;
  flex-direction: column;
  align-items: center;
  justify-content: end;
  padding-bottom: 1.4cqh;
  border-radius: 0.9rem;
  color: #fff3df;
  font-size: clamp(0.7rem, 2.4cqh, 1.1rem);
  font-weight: 700;
  line-height: 1.4;
  cursor: pointer;
  touch-action: manipulation;
  user-select: none;
}

.hole:focus-visible { outline: 3px solid #ffe27a; outline-offset: -3px; }

@media (hover: hover) {
  .hole:hover { background: linear-gradient(transparent, #ffffff24); }
}

.forecast { display: flex; align-items: center; height: 1.55em; }
.forecast span { display: flex; padding: 0.15em; border-radius: 1em; color: #a9998a; }
.forecast .watched { color: #ffe27a; }
.forecast .past { opacity: 0.2; }
.forecast .now { padding: 0.25em; background: #35704a; color: #fff; }
.forecast .now.watched { background: #ffe27a; color: #3a2618; }
.forecast :global(svg) { width: 1em; height: 1em; }

/* In a narrow yard, one hole's eyes would run into the next one's. */
@container (max-width: 21rem) {
  .forecast span { padding-inline: 0.04em; }
  .forecast .now { padding: 0.15em; }
}

/* Forced colors don't reach the painted soil, so the eyes need a background of their own. */
@media (forced-colors: active) {
  .forecast:has(span) { forced-color-adjust: none; border-radius: 1em; background: Canvas; }
  .forecast span, .forecast .watched { color: CanvasText; }
  .forecast .now, .forecast .now.watched { background: CanvasText; color: Canvas; box-shadow: 0 0 0 1px Canvas; }
  .forecast :global(svg) { stroke-width: 2.75; }
  .watched :global(circle) { fill: currentColor; }
}
