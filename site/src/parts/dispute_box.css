label {
  display: flex;
  align-items: center;
  gap: 0.5rem;
  padding: 0.45rem 0.8rem;
  border: 1px solid var(--border);
  border-radius: var(--radius);
  cursor: pointer;
}
label:has(:checked) { border-color: var(--primary) }
input { margin: 0 }
.fallback { border-style: dashed }
