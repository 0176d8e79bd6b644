ul { margin-block-end: 1rem }
ul:not(:has(li)) { position: absolute }
.entry.asks-gap { border: 1px dashed var(--gap-color); background: var(--gap-tint) }
.entry.asks-overlap { border: 1px dashed var(--overlap-color); background: var(--overlap-tint) }
