.tags { font-size: 0.85rem; outline: none; }
ul { display: grid; grid-template-columns: repeat(auto-fill, minmax(min(15rem, 100%), 1fr)); gap: 0.25rem 0.5rem; margin: 0.3rem 0 0; padding: 0; list-style: none; }
li { display: flex; align-items: center; gap: 0.5rem; margin: 0; line-height: 1.3; }
button { flex: none; margin-inline-start: auto; padding-inline: 0.5rem; border: 1px solid light-dark(var(--tag), #cdb4ff); }

.due {
  flex: 0 0 5.25rem;
  border-radius: 0.35rem;
  background: var(--tag);
  color: #fff;
  font-size: 0.8rem;
  font-weight: 700;
  text-align: center;
}

.settled .due { background: var(--muted); color: var(--muted-foreground); }
.fetched .due { background: #d3eeb0; color: #26501c; }
