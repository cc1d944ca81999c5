.welcome { display: grid; min-height: 100dvh }
.poster {
  display: grid;
  grid-template-columns: minmax(0, 30rem);
  place-content: center;
  gap: 1.25rem;
  padding: 2rem 1.5rem;
  font-size: 1rem;
  color: #fbf1e6;
  background: var(--curtain);
}
.chairs { display: grid; grid-template-columns: repeat(4, 1fr); gap: 1.25rem }
h1 { margin: 0; font-size: clamp(1.75rem, 4.5vw, 3.25rem); line-height: 1.1 }
p { margin: 0; font-family: var(--font-serif); font-size: 1.25rem }
ol { display: grid; gap: 0.5rem; margin: 0; padding-inline-start: 1.25rem; text-wrap: pretty }
strong { color: #ffd98a }
.door { display: grid; align-items: center; padding: 1.5rem }

@media (width >= 52rem) {
  .welcome { grid-template-columns: 3fr 2fr }
}
