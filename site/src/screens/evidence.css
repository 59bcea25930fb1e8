.exhibit { display: flex; align-items: start }
.exhibit hgroup { flex: 1; min-width: 0; margin-inline: 0.8rem 0.3rem; overflow-wrap: anywhere }

.stamp {
  padding: 0.35rem 0.55rem;
  border: 2px solid currentColor;
  border-radius: 4px;
  color: var(--primary-text);
  font: 700 1.05rem/1.2 var(--font-heading);
}
.kept-back { border-style: dashed; color: var(--muted-foreground); font-size: 0.9rem }

.later { margin-top: 2rem }
.exhibits { align-items: stretch; outline: none }
.exhibits > * { align-content: start }
