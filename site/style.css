@import "stet/look";

@palette { color: #1f5f7a; gray: warm }

:root {
  --font-size: 15px;
  --font-heading: "Iowan Old Style", Charter, "Bitstream Charter", Georgia, serif;

  /* A home, a gap and an overlap each have one color, wherever they're shown. */
  --home: light-dark(#2b718f, #6db6d4);
  --gap-color: light-dark(#c26a05, #f0ab4f);
  --overlap-color: light-dark(#8450b8, #c29df0);
  --gap-tint: color-mix(in srgb, var(--gap-color) 13%, var(--card));
  --overlap-tint: color-mix(in srgb, var(--overlap-color) 13%, var(--card));
}

main { overflow-wrap: break-word }

.with-aside { display: grid; grid-template-columns: minmax(0, 1fr); align-items: start; gap: 2rem; margin-block-start: 2rem }
.with-aside > aside .card { --gap: .75rem }
.with-aside > aside .card > button { width: 100% }
.with-aside > aside small { overflow-wrap: anywhere; white-space: normal }
main .empty { border: 1px dashed var(--border); border-radius: var(--radius); max-width: none }
.row > .alert { flex-basis: 100%; margin: 0 }
.totals { text-align: end }
.stats { margin-block-end: 2rem }

/* A table doesn't say "No results" while it's still waiting for some. */
.data-table > [aria-busy=true] ~ .table-message { visibility: hidden }

@media screen and (width < 58rem) {
  .aside-first > aside { order: -1 }
}

@media screen and (width >= 58rem) {
  .with-aside { grid-template-columns: minmax(0, 1fr) 20rem }
}

.sign-in { width: 100%; max-width: 24rem; margin-inline: auto }
.signed-out { visibility: hidden }
.sign-in-again { width: 26rem; border: 0; background: none; box-shadow: none }
.sign-in-again[open] { display: grid; gap: 1rem }
.sign-in-again > .row { order: -1 }
.sign-in-again::backdrop { background: var(--background) }
fieldset[name=code] { display: contents }

/* An entry, or a question that's waiting to become one. */
.entries { display: grid; gap: .625rem; padding: 0; list-style: none }
.entries:not(:has(li)) { position: absolute }
.entries:not(:last-child) { margin-block-end: 1rem }
.entry {
  display: grid;
  grid-template-columns: auto minmax(0, 1fr) auto;
  align-items: start;
  column-gap: .875rem;
  margin: 0;
  padding: 1rem;
  border: 1px solid var(--border);
  border-radius: var(--radius);
  background: var(--card);
  break-inside: avoid;
  scroll-margin-block: 5rem;
}
.entry h3 { font: 600 1em / 1.4 var(--font-sans) }
.entry .words > * { margin: 0 }
.entry .buttons { --gap: .375rem }
.entry .more { grid-column: 2 / -1; --gap: .5rem }
.entry .more:has(> :not(dialog)) { margin-block-start: .75rem }
.entry .mark {
  display: grid;
  place-items: center;
  width: 2.25rem;
  height: 2.25rem;
  border-radius: 50%;
  background: color-mix(in srgb, currentColor 14%, var(--card));
  color: var(--home);
}
.entry .mark.gap { color: var(--gap-color) }
.entry .mark.overlap { color: var(--overlap-color) }
.entry.asks-gap { border: 1px dashed var(--gap-color); background: var(--gap-tint) }
.entry.asks-overlap { border: 1px dashed var(--overlap-color); background: var(--overlap-tint) }
.entry:is(.asks-gap, .asks-overlap) :is(.mark, button:not(:hover)) { background: var(--card) }
.entry:is(.asks-gap, .asks-overlap) button { border: 1px solid var(--input) }
.entry.returned { border-color: var(--destructive) }
.entry.returned .mark { color: var(--destructive) }
.entry .words > .quote { margin-block-start: .375rem; padding-inline-start: .625rem; border-inline-start: 2px solid var(--border) }
.remark { white-space: pre-line }

@media screen and (width < 40rem) {
  .entry .buttons:has(*) { grid-column: 2 / -1; margin-block-start: .5rem }
}

@media print {
  main button { display: none }
}
