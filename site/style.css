@import "stet/look";

@palette { color: #1f5f7a; gray: warm }

:root {
  --font-heading: "Iowan Old Style", Charter, "Bitstream Charter", Georgia, serif;

  /* A home, a gap and an overlap each have one color, wherever they're shown. */
  --home: light-dark(#2b718f, #6db6d4);
  --gap-color: light-dark(#c26a05, #f0ab4f);
  --overlap-color: light-dark(#8450b8, #c29df0);
  --gap-tint: color-mix(in srgb, var(--gap-color) 13%, var(--card));
  --overlap-tint: color-mix(in srgb, var(--overlap-color) 13%, var(--card));
}

main { overflow-wrap: break-word }

.sign-in { width: 100%; max-width: 24rem; margin-inline: auto }
.signed-out { visibility: hidden }
.sign-in-again { width: 26rem; border: 0; background: none; box-shadow: none }
.sign-in-again[open] { display: grid; gap: 1rem }
.sign-in-again > .row { order: -1 }
.sign-in-again::backdrop { background: var(--background) }
fieldset[name=code] { display: contents }
