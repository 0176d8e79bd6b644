.chart, .legend { print-color-adjust: exact; break-inside: avoid }

.lane { display: grid; grid-template-columns: 11rem minmax(0, 1fr); align-items: center; column-gap: 1rem }
.label { padding-block: .125rem; font-size: .9em; line-height: 1.2; overflow-wrap: anywhere }
.lane:has(.stretch) { margin-block-start: .5rem; font-weight: 600 }
.track { display: grid; align-self: stretch }
.track > div { grid-row: 1; container-type: inline-size }

.year { border-inline-start: 1px solid var(--border); color: var(--muted-foreground); font-size: .8em }
.year span { display: block; width: fit-content; padding: .125rem .25rem; white-space: nowrap }
.initials { display: flex; font-size: .85em }
.initials small { flex: 1; container-type: inline-size; font-size: inherit; text-align: center }
.initials abbr { text-decoration: none }
.bar { z-index: 1; height: 1rem; margin-block: .5rem; border-radius: 4px; background: var(--home) }
.band-gap { background: var(--gap-tint) }
.band-overlap { background: var(--overlap-tint) }

.stretch { position: relative; display: grid; place-content: center; height: 2.25rem; border-radius: 4px }
.stretch, .swatch { outline-offset: -2px }
.is-home { background: var(--home) }
.is-gap { outline: 2px dashed var(--gap-color); background: var(--gap-tint) }
.is-overlap { outline: 2px dashed var(--overlap-color); background: var(--overlap-tint) }
.is-explained_gap { background: color-mix(in srgb, var(--gap-color) 45%, var(--card)) }
.is-explained_overlap { background: color-mix(in srgb, var(--overlap-color) 45%, var(--card)) }
.stretch button { position: absolute; inset: 0; display: grid; place-content: center; width: 100%; min-width: 0; min-height: 0; cursor: pointer }
.stretch + .stretch { margin-inline-start: 1px }

/* A name that doesn't fit wraps onto a second line, which is out of sight. */
.caption { position: absolute; inset: 0; display: flex; flex-wrap: wrap; justify-content: center; overflow: hidden; line-height: 2.25rem }
.caption::before { content: ""; height: 100% }
.streets { padding-inline: .25rem; font-size: .85em; white-space: nowrap }
.is-home .streets { color: var(--card) }

.legend { display: flex; flex-wrap: wrap; gap: .25rem 1rem; padding: 0; color: var(--muted-foreground); font-size: .85em }
.legend li { display: flex; align-items: center; gap: .375rem; margin: 0 }
.swatch { width: .875rem; height: .875rem; border-radius: 3px }

/* A block that's too narrow for its text goes without. */
@container (width < 1.8rem) { .year span { visibility: hidden; padding-inline: 0; width: 0; overflow: hidden } }

/* But the last year keeps its label, which reaches back over the year before. It's lifted by a line
   if the two years together are too narrow for both labels. */
.year:has(.last) { display: grid; grid-template-columns: minmax(0, 1fr); align-content: start }
@container (width < 1.8rem) {
  .year span.last {
    --both-years: calc((100cqw + 1px) * (12 + var(--months)) / var(--months));
    visibility: visible;
    justify-self: end;
    width: auto;
    background: var(--card);
    translate: 0 clamp(-100%, (var(--both-years) - 4rem) * 1000, 0px);
  }
}

@container (width < .8rem) { .sign, .initials abbr { display: none } }

@media screen and (width < 40rem) {
  .lane { grid-template-columns: minmax(0, 1fr) }
  .bar { margin-block: .25rem }
}
