.part { display: grid; grid-template-columns: minmax(0, 1fr); gap: 1.25rem; padding: 1.5rem }
.part > h2 { margin: 0; font-size: 1.6rem }
.part > .alert { margin: 0 }

.outcome { display: flex; flex-wrap: wrap; gap: 0.75rem 3.5rem; margin: 0 }
.outcome > div { display: grid }
.outcome dt, .outcome dd { margin: 0; color: var(--muted-foreground); font-size: 0.9rem; font-weight: 400 }
.outcome dt + dd { color: var(--foreground); font: 700 1.6rem/1.3 var(--font-heading) }
.better dt + dd { color: var(--primary-text) }
.at-worst { max-width: none; margin: -0.5rem 0 0; color: var(--amber); font-weight: 600 }

.on-documents { display: grid; gap: 0.75rem }
.on-documents p { max-width: none; margin: 0; font-weight: 600 }

.routes { display: grid; gap: 0.5rem; padding-top: 1.25rem; border-top: 1px solid var(--border) }
.routes hgroup p { max-width: none }
.routes > button { justify-self: start }

ol { max-width: none; margin: 0 -0.6rem; padding: 0; list-style: none }
li {
  display: grid;
  grid-template-columns: minmax(0, 5fr) minmax(0, 6fr) 8rem;
  align-items: center;
  gap: 0.75rem 1.25rem;
  margin: 0;
  padding: 0.6rem;
  border-radius: var(--radius);
}
li > div:first-child { display: grid }
li small { color: var(--muted-foreground) }
.chosen { background: var(--green-wash) }

@media (width < 50rem) {
  .part { padding: 1rem }
  .outcome { column-gap: 1.5rem }
  .outcome dt + dd { font-size: 1.3rem }
  li { grid-template-columns: minmax(0, 1fr); padding-block: 0.8rem }
  li > button { justify-self: start }
}
