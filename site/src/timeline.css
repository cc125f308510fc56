.timeline { display: grid; gap: .5rem; margin: 0; padding-top: 1.1rem; grid-template-columns: minmax(0, 1fr) }
.strip { display: flex; gap: 2px; height: 1.5rem }
.strip span { position: relative; flex: 1; border-radius: 3px }
.strip.dense { gap: 0 }
.strip.dense span { border-radius: 0 }

.period-guaranteed { background-color: var(--primary) }
.period-lent { background-color: color-mix(in srgb, var(--primary) 42%, var(--card)) }
.period-late { background-color: var(--destructive) }
.period-recalled { background-color: color-mix(in srgb, #f0a500 35%, var(--card)) }
.shut { background-image: repeating-linear-gradient(135deg, transparent 0 3px, var(--card) 3px 5px) }
i.shut { background-color: var(--muted-foreground) }

.today { z-index: 1; outline: 2px solid var(--foreground); outline-offset: 1px }
.today::before {
  content: "Today"; position: absolute; bottom: calc(100% + 4px); left: 50%; translate: -50%;
  font-size: .7rem; font-weight: 600;
}

.legend { display: flex; justify-content: space-between; gap: .75rem; color: var(--muted-foreground) }
.legend div { display: flex; flex-wrap: wrap; justify-content: center; gap: 0 1rem }
.legend small { white-space: nowrap }
.legend i { display: inline-block; width: .7rem; height: .7rem; margin-inline-end: .35rem; border-radius: 2px }

@media (max-width: 40rem) {
  .legend { flex-wrap: wrap; row-gap: .25rem }
  .legend div { order: 1; width: 100%; justify-content: start }
}
