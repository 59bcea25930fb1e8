@import "stet/look";

@palette { color: #12695f; gray: warm }

:root {
  --font-heading: "Iowan Old Style", Charter, Georgia, "Liberation Serif", serif;
  --font-size: 15px;
  --paper: light-dark(#f7f4ed, #171614);
  --amber: light-dark(#8a5200, #f2bd62);
  --amber-wash: light-dark(#fdf0d5, #3a2c12);
  --green-wash: color-mix(in oklab, var(--primary) 11%, var(--card));
}

body, .shell { background: var(--paper) }
h2, h3 { font-family: var(--font-heading) }
:is(h1, h2):focus { outline: none }
h1 { font-size: 2.1rem; letter-spacing: -0.01em }
h2 { font-size: 1.4rem }
h3 { font-size: 1.15rem }

.shell > header { background: var(--card) }
.brand { font-family: var(--font-heading); font-size: 1.3rem; color: var(--primary-text) }

/* On a tablet the steps need a row of their own. */
@media (width < 68rem) {
  .shell > header { flex-wrap: wrap; height: auto; row-gap: 0; padding-block: 0.4rem }
  .steps { order: 1; flex-basis: 100%; margin-top: 0.4rem }
}
@media (width < 24rem) {
  .shell > header { column-gap: 0.25rem }
  .shell > header button > svg { display: none }
}

.step-number {
  display: grid;
  place-items: center;
  width: 1.4rem;
  height: 1.4rem;
  border: 1px solid currentColor;
  border-radius: 50%;
  font-size: 0.75rem;
}
[aria-current] > .step-number {
  border-color: var(--primary);
  background: var(--primary);
  color: var(--primary-foreground);
}

.badge.primary { background: var(--primary); color: var(--primary-foreground) }

main .alert { max-width: none }
main > .alert { margin-bottom: 1.5rem }

.example-notice { margin: 0 0 0.9rem; color: var(--muted-foreground); font-size: 0.9rem }

.disputes { display: flex; flex-wrap: wrap; align-items: center; gap: 0.5rem }

.next-step { display: flex; justify-content: end }

/* The scheme's two parts sit side by side where there's room. */
.parts {
  display: grid;
  grid-template-columns: repeat(auto-fit, minmax(min(26rem, 100%), 1fr));
  align-items: start;
  gap: 1.25rem;
}

/* A row of radio buttons that look like keys. Each input covers its label, unseen. */
.choices { display: flex; gap: 0.25rem }
.choices label {
  position: relative;
  display: flex;
  align-items: center;
  justify-content: center;
  flex: 0 1 2.5rem;
  width: 2.5rem;
  min-width: 0;
  height: 2.5rem;
  border: 1px solid var(--input);
  border-radius: var(--radius);
  font-variant-numeric: tabular-nums;
}
.choices input { position: absolute; inset: 0; width: 100%; height: 100%; margin: 0; opacity: 0; cursor: pointer }
.choices label:hover { background: var(--green-wash) }
.choices label:has(:checked) {
  border-color: var(--primary);
  background: var(--primary);
  color: var(--primary-foreground);
  font-weight: 700;
}
.choices label:has(:focus-visible) { outline: 2px solid var(--ring); outline-offset: 2px }
@media (forced-colors: active) {
  .choices label:has(:checked) { border-width: 4px }
}

.field-pair { display: flex; flex-wrap: wrap; gap: 1rem }
.field-pair > * { flex: 1 1 10rem; min-width: 0 }
dialog.entry { width: 36rem; max-width: calc(100% - 2rem) }
/* The question before a statement is removed quotes it, and takes only plain text. */
dialog.confirm > p { unicode-bidi: plaintext }
dialog select { width: 100%; min-width: 0 }

@page { margin: 2cm }
@media print {
  body, .shell { background: none }
  .screen-only { display: none !important }
}
