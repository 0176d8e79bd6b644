.welcome {
  display: grid;
  grid-template-columns: repeat(auto-fit, minmax(min(20rem, 100%), 1fr));
  align-content: center;
  align-items: center;
  gap: 2.5rem 4rem;
  max-width: 62rem;
  min-height: 100dvh;
  margin-inline: auto;
  padding: 1.5rem;
}

.name { font-weight: 600 }
.pitch { font: 600 clamp(1.75rem, 5vw, 2.5rem) / 1.15 var(--font-heading) }

.sketch { display: grid; grid-template-columns: 4fr 1fr 5fr; gap: 3px; text-align: center }
.sketch span { padding: .5rem; border-radius: 6px; background: var(--home); color: var(--card) }
.sketch .missing { outline: 2px dashed var(--gap-color); outline-offset: -2px; background: var(--gap-tint); color: inherit }
