.flags {
  display: grid;
  grid-template-columns: repeat(auto-fit, minmax(min(20rem, 100%), 1fr));
  gap: 0.75rem;
  max-width: none;
  padding: 0;
  list-style: none;
}

li {
  display: flex;
  gap: 0.7rem;
  margin: 0;
  padding: 0.9rem 1rem;
  border-radius: var(--radius);
  background: var(--amber-wash);
  overflow-wrap: anywhere;
}
li > :global(svg) { flex: none; margin-top: 0.2rem; color: var(--amber) }
li > div { display: grid; align-content: start; justify-items: start; gap: 0.3rem }

.helpful { background: var(--green-wash) }
.helpful > :global(svg) { color: var(--primary-text) }
