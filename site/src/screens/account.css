.interview {
  display: grid;
  grid-template-columns: 17.5rem minmax(0, 1fr);
  align-items: start;
  gap: 1.25rem;
}
.interview > .card { margin: 0; padding: 1.5rem }

.activity-tabs { position: sticky; top: 4.5rem; display: flex; flex-direction: column; gap: 2px; width: auto; padding: 0; border: 0; background: none; box-shadow: none }
.activity-tabs :global([role=tab]) {
  display: flex;
  justify-content: space-between;
  gap: 0.5rem;
  min-height: 2.6rem;
  margin: 0;
  padding-inline: 0.8rem;
  border: 1px solid transparent;
  border-radius: var(--radius);
  color: var(--foreground);
  box-shadow: none;
  white-space: nowrap;
}
.activity-tabs :global([role=tab][aria-selected=true]) {
  border-color: var(--primary);
  background: var(--card);
  font-weight: 700;
}

.questions { display: grid; grid-template-columns: minmax(0, 1fr); gap: 1.4rem }
.questions > :global(*) { margin-block: 0 }
.question { display: grid; grid-template-columns: minmax(0, 1fr); gap: 0.5rem; min-width: 0 }
.onward { justify-self: end }

.week { display: flex; flex-wrap: wrap; align-items: end; justify-content: space-between; gap: 0.75rem 2rem }
.days { display: flex; gap: 0.2rem }
.days span {
  display: grid;
  place-items: center;
  width: 2.1rem;
  height: 2.1rem;
  border-radius: 50%;
  background: var(--amber-wash);
  color: var(--amber);
}
.days .bad { background: light-dark(#44546b, #8fa3c0); color: var(--card) }

.rung { display: grid; grid-template-columns: minmax(0, 1fr) 4.5rem 4.5rem; border-bottom: 1px solid var(--border) }
.rung > div { display: flex; flex-wrap: wrap; align-items: baseline; gap: 0.2rem 0.6rem; padding: 0.65rem 0.6rem }
.rung small { color: var(--muted-foreground) }
.rung > label, .heads > span { display: flex; align-items: center; justify-content: center; gap: 0.3rem }
.rung input { margin: 0 }
.heads { padding-bottom: 0.5rem }
.counts { background: var(--green-wash) }

@media (width < 56rem) {
  .interview { grid-template-columns: minmax(0, 1fr); gap: 0.75rem }
  .interview > .card { padding: 1rem }
  .activity-tabs { position: static; flex-direction: row; overflow-x: auto }
  .activity-tabs :global([role=tab]) { flex: none }
  .rung { grid-template-columns: minmax(0, 1fr) 3rem 3rem }
  .heads > span { flex-direction: column; gap: 0 }
}
