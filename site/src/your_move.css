.your-move button { height: auto; white-space: normal; overflow-wrap: anywhere }
.your-move p { overflow-wrap: anywhere }
.can-sit { border-color: var(--spotlight-edge); background: var(--spotlight) }
