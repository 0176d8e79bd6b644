.check { display: grid; gap: .125rem; padding-block-start: .75rem; border-block-start: 1px solid var(--border) }
.check p { margin: 0 }
.check .status { vertical-align: top }
.check .quote { margin-block: .25rem; padding-inline-start: .625rem; border-inline-start: 2px solid var(--border) }
.check .row { --gap: .375rem; margin-block-start: .375rem }
.check .row:not(:has(*)) { display: none }
.entry.set-aside { border-style: dashed; background: none }
.entry.set-aside .mark { color: var(--muted-foreground) }

@media print {
  .check .row { display: none }
}
