h1 { font-size: clamp(1.5rem, 4vw, 2.125rem) }
.search { width: 16rem }

.cue {
  display: flex;
  align-items: center;
  gap: 0.75rem;
  padding: 0.875rem 1rem;
  border: 1px solid var(--spotlight-edge);
  border-radius: var(--radius);
  font-size: 1rem;
  font-weight: 600;
  color: inherit;
  text-decoration: none;
  background: var(--spotlight);
}
.cue span { flex: 1; overflow-wrap: anywhere }

.listings {
  display: grid;
  grid-template-columns: repeat(auto-fill, minmax(min(20rem, 100%), 1fr));
  gap: 1.25rem;
  margin: 0;
  padding: 0;
  list-style: none;
}
.listing { position: relative; isolation: isolate; display: flex; flex-direction: column; margin: 0; padding: 0; overflow: hidden; overflow-wrap: anywhere }
.listing:hover { border-color: var(--primary) }
.listing > .stack { --gap: 0.375rem; display: flex; flex: 1; flex-direction: column; padding: 1rem 1.125rem }
.listing .row { --gap: 0.375rem; margin-top: auto; padding-top: 0.375rem }
.listing h2 { font-family: var(--font-serif); font-size: 1.3rem; line-height: 1.25 }
.excerpt { max-height: 8lh; overflow-y: clip }  /* One that keeps its paragraphs could have dozens of lines. */
.listing a { color: inherit; text-decoration: none }

/* The title's link covers its whole card. */
.listing a::after { content: ""; position: absolute; inset: 0; z-index: 1 }

.chairs {
  display: grid;
  grid-template-columns: repeat(4, minmax(0, 4.5rem));
  justify-content: center;
  justify-items: center;
  padding-top: 1.25rem;
  background: var(--curtain);
}

@media (width < 40rem) {
  .search { width: 100% }
}
