h2 .badge { font-family: var(--font-sans); vertical-align: middle }
li strong { font-weight: 500 }
.place { min-width: 1rem; text-align: end; font-variant-numeric: tabular-nums; color: var(--muted-foreground) }

/* From this width, discussion_screen.css puts the line beside the posts. */
@media (width >= 52rem) {
  .fold { display: none }
}
@media (width < 52rem) {
  .folded ol, .folded .order { display: none }
}
