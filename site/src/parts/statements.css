.statements { display: grid; grid-template-columns: minmax(0, 1fr); gap: 0.9rem; outline: none }
.statements > button { justify-self: start }

.statement {
  display: grid;
  grid-template-columns: minmax(0, 1fr) auto;
  gap: 0.2rem 0.5rem;
  margin: 0;
  padding-inline-start: 0.9rem;
  border-inline-start: 3px solid var(--primary);
}
.outside { border-inline-start: 3px dotted var(--input) }

blockquote {
  margin: 0;
  padding: 0;
  border: 0;
  color: var(--foreground);
  font: 1.1rem/1.4 var(--font-heading);
  overflow-wrap: anywhere;
  white-space: pre-line;
}

figcaption {
  grid-column: 1;
  display: flex;
  flex-wrap: wrap;
  align-items: baseline;
  gap: 0.2rem 0.7rem;
  margin: 0;
  color: var(--muted-foreground);
  font-size: 0.87rem;
  overflow-wrap: anywhere;
}

.buttons { grid-area: 1 / 2 / span 2; display: flex; align-items: start }
