h2 { outline: none; }

.kind { margin-top: 0.75rem; }
.kind label { font-weight: 700; }

.dogs { display: grid; gap: 0.5rem; margin-block: 0.75rem; }
.rival { justify-content: start; height: auto; padding: 0.7rem; text-align: start; white-space: normal; }
strong { margin-inline-end: 0.5rem; font-size: 1.05rem; }
small { display: block; margin-top: 0.2rem; font-weight: 400; }

/* site/layouts.css shrinks this warning on a sideways screen. */
.link-warning { display: flex; align-items: center; justify-content: space-between; gap: 0.5rem; margin: 0 0 0.5rem; padding-block: 0.4rem; }
.link-warning button { flex: none; }

/*
A short screen has more room for a row of dogs than for a column. This isn't the sideways layout,
which starts at 35.5rem: the row waits for 40rem, so that each dog has room for his face and words.
*/
@media (max-height: 30rem) and (min-width: 40rem) {
  .week-chooser { width: min(50rem, 100vw - 1rem); max-width: none; padding-block: 0.75rem; }
  .dogs { grid-template-columns: repeat(3, 1fr); }
}
