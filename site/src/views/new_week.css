h2 { outline: none; }

.kind { margin-top: 0.75rem; }
.kind label { font-weight: 700; }

.dogs { display: grid; gap: 0.5rem; margin-block: 0.75rem; }
.rival { justify-content: start; height: auto; padding: 0.7rem; text-align: start; white-space: normal; }
strong { margin-inline-end: 0.5rem; font-size: 1.05rem; }
small { display: block; margin-top: 0.2rem; font-weight: 400; }

.link-warning { display: flex; align-items: center; justify-content: space-between; gap: 0.5rem; margin: 0 0 0.5rem; padding-block: 0.4rem; }
.link-warning button { flex: none; }

/* A short screen has more room for a row of dogs than for a column. */
@media (max-height: 30rem) and (min-width: 40rem) {
  .week-chooser { width: min(50rem, 100vw - 1rem); max-width: none; padding-block: 0.75rem; }
  .dogs { grid-template-columns: repeat(3, 1fr); }
}

@media (max-height: 30rem) and (min-width: 35.5rem) {
  .link-warning { margin-bottom: 0.25rem; padding: 0.3rem 0.5rem; font-size: 0.8125rem; line-height: 1.2; }
  .link-warning button { padding-inline: 0.5rem; font-size: inherit; }
}
