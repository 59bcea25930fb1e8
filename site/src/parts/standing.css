.verdict {
  display: grid;
  gap: 0.2rem;
  padding: 0.8rem 1rem;
  border-radius: var(--radius);
  background: var(--muted);
}
.found { background: var(--green-wash) }
