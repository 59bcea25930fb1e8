.details {
  display: grid;
  grid-template-columns: 2fr 1fr 1fr;
  gap: 0.75rem 1.25rem;
}
@media (width < 44rem) {
  .details { grid-template-columns: 1fr }
}

.deadline { grid-column: 1 / -1; margin: 0; font-size: 0.9rem }
.deadline:not(.danger) { color: var(--muted-foreground) }

.awarded-row {
  display: flex;
  flex-wrap: wrap;
  align-items: center;
  gap: 0.4rem 1rem;
  padding-block: 0.65rem;
  border-top: 1px solid var(--border);
}
.awarded-row:last-child { border-bottom: 1px solid var(--border) }
.awarded-row > :first-child { flex: 1 1 12rem; display: grid }
.awarded-row small { color: var(--muted-foreground) }

.part-total { margin: 0 }
