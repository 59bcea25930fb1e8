.comparison { padding: 0.5rem 1rem }
@media (width >= 50rem) {
  .comparison :global(td) { padding-block: 0.55rem }
}
.later { margin-top: 2rem }
.gain { color: var(--primary-text) }

.description { display: flex; align-items: center; gap: 0.6rem; white-space: normal }
.description b {
  display: grid;
  flex: none;
  place-items: center;
  width: 1.7rem;
  height: 1.7rem;
  border-radius: 5px;
  background: var(--muted);
}

/* A tablet has the table, but no room in it for the descriptions' words. */
@media (48rem <= width < 68rem) {
  .description > span { display: none }
  .effect, .comparison a { white-space: normal }
}
