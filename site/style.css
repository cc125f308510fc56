@import "stet/look";

@palette { color: #2748a8 }

:root {
  --radius: 10px;
  --navy: #141d3b;
  --hatching: repeating-linear-gradient(135deg, transparent 0 4px, var(--border) 4px 5px);
}

.alarming { color: var(--destructive) }

/* The frame */
.card p, .card footer, .card header { margin: 0; max-width: none }
.shell > header, .shell > header nav { background: var(--navy) }
.shell > header nav a:is([aria-current], :hover) { background: #ffffff1c }
.flow > .alert { max-width: none; margin-bottom: 1.5rem }
.shell nav .apart { margin-top: 1.25rem }
.beside { display: grid; grid-template-columns: minmax(0, 1fr); gap: 1rem; align-items: start }
@media (min-width: 68rem) { .beside { grid-template-columns: minmax(0, 1fr) 19rem } }

/* Forms */
.pair { display: grid; grid-template-columns: 1fr 1fr; gap: 1rem; align-items: start }
.buttons { display: inline-flex; gap: .25rem }
input[role=combobox] { width: 100% }
.short-form { max-width: 34rem }

/* Items */
.item-label { display: inline-flex; align-items: center; gap: .75rem; min-width: 0 }
.item-link:not(:hover) { text-decoration: none }
.item-name { display: block; font-weight: 600; color: var(--foreground); overflow-wrap: anywhere }
.copies li { align-items: center }
.item-header { --tile: 3.5rem }
.item-header hgroup { flex: 1 1 12rem; margin-inline-start: .5rem }
.description { white-space: pre-line; overflow-wrap: anywhere }
.tag { display: block; font: 400 .75rem ui-monospace, monospace; color: var(--muted-foreground) }
.address { display: block; color: var(--muted-foreground) }
.tile {
  display: inline-grid; place-items: center; flex: none;
  width: var(--tile, 2.25rem); aspect-ratio: 1; border-radius: 26%;
  --tint: oklch(60% .17 var(--hue, 265));
  background: color-mix(in srgb, var(--tint) 16%, var(--card));
  color: color-mix(in srgb, var(--tint) 70%, var(--foreground));
}
.tile svg { width: 52%; height: 52% }
.tile-camera { --hue: 265 }
.tile-lens { --hue: 205 }
.tile-audio { --hue: 320 }
.tile-lighting { --hue: 90 }
.tile-tools { --hue: 45 }
.tile-other { --hue: 155 }

/* The catalog */
.search { flex: 0 1 18rem }
.listings {
  display: grid; grid-template-columns: repeat(auto-fill, minmax(min(100%, 18rem), 1fr));
  gap: 1rem; margin: 0; padding: 0; list-style: none;
}
.listing { --tile: 3rem; display: flex; flex-direction: column; gap: .6rem; margin: 0 }
.listing .item-name { font-size: 1.05rem }
.listing .description { flex: 1 }
.listing footer {
  display: flex; align-items: center; justify-content: space-between; gap: .5rem;
  min-height: 3.4rem; padding-top: .75rem; border-top: 1px solid var(--border);
}
.listing footer small { display: block }

/* Loans */
.holds li { flex-wrap: wrap; justify-content: space-between; gap: .5rem .75rem }
.holds li > div { flex: 1 1 18rem }
.holds li > p { flex: 0 1 auto }
.loan { --tile: 3rem; display: grid; gap: 1rem; grid-template-columns: minmax(0, 1fr) }
.loan > header, .loan > footer { display: flex; flex-wrap: wrap; align-items: center; gap: .5rem 1rem }
.loan > footer p { flex: 1 1 16rem }
.loan .item-name { font-size: 1.1rem }
.loan .due { display: grid; margin-inline-start: auto; text-align: end }
.due strong { font-size: 1.4rem; line-height: 1.2 }
.moves { display: grid; gap: .5rem; margin: 0; padding: 0; list-style: none }
.moves li { display: flex; gap: .6rem; margin: 0; max-width: none }
.moves svg { flex: none; margin-top: .2rem; color: var(--primary-text) }
.moves p { flex: 1; margin: 0 }
.moves small { white-space: nowrap }
.loan .moves { padding: .75rem 1rem; border-radius: var(--radius); background: var(--muted) }
.moves-popup { --popover-width: 24rem; white-space: normal; text-align: start }
.due-cell { display: inline-flex; align-items: center; gap: .25rem }
.fee { display: grid; gap: .5rem }
.fee strong { color: var(--destructive) }
.meter { height: .5rem; border-radius: 1rem; background: var(--muted); overflow: hidden }
.meter div { height: 100%; min-width: .5rem; background: var(--destructive) }

/* The calendar */
.month { display: grid; grid-template-columns: repeat(7, minmax(0, 1fr)); gap: 4px }
.weekday { padding-inline: .5rem; color: var(--muted-foreground) }
.day {
  display: flex; flex-direction: column; align-items: start; justify-content: space-between;
  min-height: 5rem; padding: .35rem; border: 1px solid var(--border); border-radius: 8px;
}
.day b { display: grid; place-items: center; width: 1.6rem; aspect-ratio: 1; border-radius: 50%; font-weight: 600 }
.day small { max-width: 100%; overflow: hidden; font-size: .72rem; line-height: 1.2; text-overflow: ellipsis }
.day.past { border-color: transparent }
.day.closed { background: var(--hatching), var(--muted) }
.day.past, .day.closed { color: var(--muted-foreground) }
.day.last-day { border-color: var(--primary-text); box-shadow: inset 0 0 0 1px var(--primary-text) }
.day[aria-current] b, .due-count { background: var(--primary); color: var(--primary-foreground) }
.due-count { padding: 0 .45rem; border-radius: 1rem; font-size: .75rem; white-space: nowrap }
.past .due-count { background: var(--destructive); color: var(--background) }
.weekday-choices { display: grid; grid-template: repeat(4, auto) / 1fr 1fr; grid-auto-flow: column; gap: .5rem }
.closure { display: flex; align-items: center; justify-content: space-between; gap: .5rem }
.closure small { display: block }
@media (max-width: 40rem) {
  .weekday { padding: 0; text-align: center }
  .day { min-height: 3.25rem; padding: 2px; align-items: center }
  .day small { font-size: 0 }
  .due-count { padding: 0 .2rem; font-size: .62rem }
}

/* The terms */
.clause { display: flex; align-items: start; gap: 1rem; padding-block: .25rem }
.clause h2, .clause p { margin: 0 }

/* People */
.lost-roles { align-items: start }
.lost-roles > div { flex: 1; min-width: 0; overflow-wrap: anywhere }
.lost-roles p, .lost-roles ul { margin-block: 0 .25rem; max-width: none }

/* Signing in */
.sign-in { width: 100%; max-width: 24rem; margin-inline: auto }
.sign-in button { width: 100% }
.signed-out { visibility: hidden }
.sign-in-again { width: 26rem; border: 0; background: none; box-shadow: none }
.sign-in-again[open] { display: grid; gap: 1rem }
.sign-in-again > .row { order: -1 }
.sign-in-again::backdrop { background: var(--background) }
fieldset[name=code] { display: contents }
