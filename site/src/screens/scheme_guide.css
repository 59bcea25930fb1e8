.guide { width: 68rem; max-width: calc(100% - 1.5rem) }
.guide :global(td) { padding-block: 0.5rem; vertical-align: top }
p, ol { max-width: none; line-height: 1.6 }
hgroup { margin-top: 1.5rem }
.cell { font-size: 0.9rem; white-space: normal }
.cell b { color: var(--primary-text) }
