.help { width: min(38rem, 100vw - 1rem); }
h2 { outline: none; }
p { margin-block: 0.6rem; color: inherit; }
b { color: var(--primary-text); }
.primer p { margin-top: 0; }

.prices { display: flex; gap: 0.35rem; margin: 0; padding: 0; list-style: none; }
.prices li { flex: 1; margin: 0; padding: 0.3rem 0; border-radius: 0.6rem; background: var(--muted); font-size: 0.8rem; text-align: center; }
.prices b { display: block; font-size: 1.2rem; }
