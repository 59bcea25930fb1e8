/* The background has a faint line for each point. */
.bar {
  position: relative;
  display: flex;
  height: 2rem;
  border-radius: 5px;
  background-color: var(--muted);
  background-image: linear-gradient(to left, var(--card) 1px, transparent 1px);
}
.large { height: 3.25rem; margin-top: 2rem; font-size: 1.1rem }

.block, i { background: var(--primary); color: var(--primary-foreground) }
.awarded { background: light-dark(#57534e, #a8a29e); color: var(--card) }
.unsupported {
  background: repeating-linear-gradient(135deg, #f6cf7f 0 6px, #fbe3b0 6px 12px);
  color: #4d2f00;
}

.block {
  container-type: inline-size;
  display: flex;
  flex: none;
  align-items: center;
  justify-content: center;
  gap: 0.3rem;
  overflow: hidden;
  border-radius: 5px;
  box-shadow: inset -1px 0 var(--card), inset 1px 0 var(--card);
  font-weight: 700;
}
.name { font-weight: 400 }
@container (width < 6rem) { .name { display: none } }
@container (width < 3rem) { .block > :global(svg) { display: none } }

/* A threshold is drawn just above and below the bar, so that it hides no figure. */
.mark {
  position: absolute;
  inset-block: -7px;
  width: 2px;
  margin-left: -1px;
  border-block: 11px solid var(--foreground);
}
.large .mark { inset-block: -10px; border-block-width: 20px }
.mark > span {
  position: absolute;
  bottom: calc(100% + 21px);
  translate: -50%;
  font-size: 0.85rem;
  white-space: nowrap;
}

/* On a phone the two labels could run into each other, so the second goes under the bar. */
@media (width < 50rem) {
  .bar { font-size: 0.85rem }
  .large { margin-bottom: 1.75rem }
  .mark + .mark > span { top: calc(100% + 21px); bottom: auto; translate: -65% }
}

.key { display: flex; flex-wrap: wrap; gap: 0.3rem 1.25rem; max-width: none; font-size: 0.87rem }
.key > span { display: flex; align-items: center; gap: 0.4rem }
i { width: 1.3rem; height: 0.9rem; border-radius: 3px }

@media (forced-colors: active) {
  .block, i { border: 1px solid }
  .unsupported { border-style: dashed }
}
