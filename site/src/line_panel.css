h2 .badge { font-family: var(--font-sans); vertical-align: middle }
.your-move button { height: auto; white-space: normal; overflow-wrap: anywhere }
.your-move p { overflow-wrap: anywhere }
.can-sit { border-color: var(--spotlight-edge); background: var(--spotlight) }

li strong { font-weight: 500 }
.place { min-width: 1rem; text-align: end; font-variant-numeric: tabular-nums; color: var(--muted-foreground) }

/* From this width, discussion_screen.css puts the line beside the posts. */
@media (width >= 52rem) {
  .fold { display: none }
}
@media (width < 52rem) {
  .folded ol, .folded .order { display: none }
}
