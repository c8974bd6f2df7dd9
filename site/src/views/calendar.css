ol { display: flex; gap: 0.25rem; margin: 0; padding: 0; list-style: none; }

li {
  margin: 0;
  padding: 0.2rem 0.55rem;
  border-radius: 1rem;
  color: var(--muted-foreground);
  font-size: 0.8rem;
  font-weight: 700;
  white-space: nowrap;
}

.today { background: var(--foreground); color: var(--paper); }
.safe { background: #d3eeb0; color: #26501c; }
.robbed { background: #ffc9cf; color: #7d1626; }

/* The days show only where the top bar has room for them, which is in part of the wide layout. */
@media (max-width: 72rem), (max-height: 30rem) {
  ol { display: none; }
}
