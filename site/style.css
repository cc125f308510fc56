@import "stet/look";

@palette { color: #2748a8 }

:root { --radius: 10px; --font-heading: "Iowan Old Style", Charter, Georgia, serif }

.alarming { color: var(--destructive) }

/* Forms */
.pair { display: grid; grid-template-columns: 1fr 1fr; gap: 1rem; align-items: start }
.short-form { max-width: 34rem }

/* Items */
.item-label { display: inline-flex; align-items: center; gap: .75rem; min-width: 0 }
.item-name { display: block; font-weight: 600; color: var(--foreground); overflow-wrap: anywhere }
.tag { display: block; font: 400 .75rem ui-monospace, monospace; color: var(--muted-foreground) }
.tile {
  display: inline-grid; place-items: center; flex: none;
  width: var(--tile, 2.25rem); aspect-ratio: 1; border-radius: 26%;
  background: light-dark(oklch(94% .04 var(--hue)), oklch(32% .06 var(--hue)));
  color: light-dark(oklch(45% .13 var(--hue)), oklch(85% .1 var(--hue)));
}
.tile svg { width: 52%; height: 52% }
.tile-camera { --hue: 265 }
.tile-lens { --hue: 205 }
.tile-audio { --hue: 320 }
.tile-lighting { --hue: 90 }
.tile-tools { --hue: 45 }
.tile-other { --hue: 155 }

/* Signing in */
.sign-in { width: 100%; max-width: 24rem; margin-inline: auto }
.signed-out { visibility: hidden }
.sign-in-again { width: 26rem; border: 0; background: none; box-shadow: none }
.sign-in-again[open] { display: grid; gap: 1rem }
.sign-in-again > .row { order: -1 }
.sign-in-again::backdrop { background: var(--background) }
fieldset[name=code] { display: contents }
