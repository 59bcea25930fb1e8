.appeal { display: grid; grid-template-columns: minmax(0, 1fr) 19rem; align-items: start; gap: 1.5rem }
aside { position: sticky; top: 4.5rem; order: 1 }
aside h2 { font-size: 1.15rem }
aside .row > button { flex: 1 }
.reminders { display: grid; gap: 0.5rem; margin: 0; padding-inline-start: 1.1rem }

.letter {
  display: block;
  padding: clamp(1.1rem, 5vw, 4rem);
  background: var(--card);
  box-shadow: 0 1px 2px #0002, 0 8px 28px #0001;
  font: 1.12rem/1.55 var(--font-heading);
  overflow-wrap: anywhere;
}
.letter h2 { margin: 0 0 1rem; padding-bottom: 0.6rem; border-bottom: 2px solid; font-size: 2rem }
.letter h3 { margin: 2rem 0 0; font-size: 1.25rem; break-after: avoid }
.letter p { max-width: none; margin: 0.7rem 0 }

.letter .detail { display: flex; gap: 1rem; margin-block: 0.15rem }
.detail b { flex: 0 0 9rem }
h3 ~ .detail b { flex-basis: 2rem }

blockquote {
  margin: 0.9rem 0;
  padding: 0 0 0 1.1rem;
  border-inline-start: 3px solid var(--primary);
  color: inherit;
  break-inside: avoid;
}
.letter blockquote p { margin: 0; font-style: italic; white-space: pre-line }
cite { color: var(--muted-foreground); font: 0.85rem var(--font-sans) }

/* The border keeps the mark visible on a printer that drops backgrounds. */
.letter .marked {
  padding: 0.5rem 0.8rem;
  border: 1px dashed var(--amber);
  background: var(--amber-wash);
  font: 700 0.9rem/1.4 var(--font-sans);
}

.letter .signature { display: flex; gap: 2rem; margin-top: 4.5rem; break-inside: avoid }
.signature span { flex: 1; border-top: 1px solid; font-size: 0.95rem }
.signature span:first-child { flex: 2 }

@media (width < 56rem) {
  .appeal { grid-template-columns: minmax(0, 1fr) }
  aside { position: static; order: 0 }
}

@media print {
  .appeal { display: block }
  .letter { padding: 0; box-shadow: none; font-size: 11.5pt }
}
