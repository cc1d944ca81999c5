.card { --gap: 0.625rem }
h2 { font-size: 1.15rem }
h2 .badge { font-family: var(--font-sans); vertical-align: middle }
.your-move button { height: auto; white-space: normal; overflow-wrap: anywhere }
.your-move p, .lapse-time { overflow-wrap: anywhere }
.can-sit { border-color: var(--spotlight-edge); background: var(--spotlight) }

ol { display: grid; gap: 0.625rem; max-height: 22rem; margin: 0; padding: 0; overflow-y: auto; list-style: none }
li { display: flex; align-items: center; gap: 0.625rem; margin: 0 }
li > div { display: grid; flex: 1; line-height: 1.3; overflow-wrap: anywhere }
li strong { font-weight: 500 }
.place { min-width: 1rem; text-align: end; font-variant-numeric: tabular-nums; color: var(--muted-foreground) }

/* From this width, discussion_screen.css puts the line beside the posts. */
@media (width >= 52rem) {
  .fold { display: none }
}
@media (width < 52rem) {
  .folded ol, .folded .order { display: none }
}
