.hero {
  display: grid;
  grid-template-columns: minmax(0, 5fr) minmax(0, 6fr);
  align-items: center;
  gap: 2rem 3rem;
  padding-block: clamp(0.5rem, 7vh, 5rem) clamp(1rem, 6vh, 4rem);
}

.pitch { display: grid; gap: 1.4rem }
.pitch > * { margin: 0 }
.pitch h1 { font-size: clamp(2.3rem, 4.6vw, 3.7rem); line-height: 1.05 }
.pitch :global(button) { min-height: 2.75rem; padding-inline: 1rem }
.pitch button:not(.primary) { border: 1px solid var(--input); background: var(--card) }
.kicker { color: var(--primary-text); font-weight: 700 }

.demo { display: grid; grid-template-columns: minmax(0, 1fr); gap: 1.4rem; padding: 1.75rem; box-shadow: 0 14px 40px #0001 }
.demo h2 { color: var(--primary-text); font-size: 1.9rem }

.stages {
  display: grid;
  grid-template-columns: repeat(auto-fit, minmax(min(15rem, 100%), 1fr));
  gap: 1.5rem 3rem;
  max-width: none;
  padding: 0;
  list-style: none;
}
.stages li { margin: 0; padding-top: 1rem; border-top: 2px solid var(--primary) }
.stages p { margin-top: 0.4rem; color: var(--muted-foreground) }

@media (width < 56rem) {
  .hero { grid-template-columns: minmax(0, 1fr); padding-top: 0.5rem }
  .demo { padding: 1rem }
}
