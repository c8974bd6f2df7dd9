/* site/layouts.css changes the diary's height for narrow and sideways screens. */
.diary { flex: 1 1 0; min-height: 5rem; overflow-y: auto; font-size: 0.85rem; }
h3:not(:first-child) { margin-top: 0.8rem; }
ul { margin: 0; padding: 0; list-style: none; }
li { display: flex; justify-content: space-between; align-items: center; gap: 0.5rem; margin: 0.1rem 0; }

.seen {
  display: flex;
  align-items: center;
  gap: 0.2rem;
  padding: 0 0.4rem;
  border-radius: 1rem;
  background: #ffe27a;
  color: #3a2618;
  font-size: 0.7rem;
}
