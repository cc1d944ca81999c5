.transcript { display: grid; grid-template-columns: minmax(0, 1fr); gap: 0.375rem; margin: 0; padding: 0; list-style: none; overflow-wrap: anywhere }
li { margin: 0; scroll-margin-top: 5rem }
li:target { border-radius: var(--radius); background: var(--spotlight) }

.new-mark { display: flex; align-items: center; gap: 0.75rem; margin-block: 0.5rem; font-size: 0.8125rem; font-weight: 600; color: var(--primary-text) }
.new-mark::after { content: ""; flex: 1; border-top: 1px solid }

.narration { margin: 0; padding-inline-start: 3.25rem; font-size: 0.8125rem; color: var(--muted-foreground) }
.narration span { font-family: var(--font-serif); font-size: 0.9375rem; font-style: italic }

.post { display: grid; grid-template-columns: 2.5rem minmax(0, 1fr); gap: 0.25rem 0.75rem; padding-block: 0.75rem 0.25rem }
.post > * { grid-column: 2 }
.post > .face { grid-area: 1 / 1 / span 2; width: 2.5rem; height: 2.5rem; font-size: 0.875rem; color: #2b1218; background: var(--chair) }
.speaker { display: flex; flex-wrap: wrap; align-items: baseline; gap: 0 0.5rem }
.words { margin: 0; font-family: var(--font-serif); font-size: 1.125rem; line-height: 1.55 }
.actions { --gap: 0.25rem; margin-inline-start: -0.5rem }
.actions :global(button) { color: var(--muted-foreground) }
.actions :global(button:disabled) { opacity: 1 }
.actions :global([aria-pressed=true]) { color: var(--primary-text) }
