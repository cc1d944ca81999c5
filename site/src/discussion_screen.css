header { margin-bottom: 1rem; overflow-wrap: anywhere }
h1 { font-size: clamp(1.5rem, 4vw, 2.125rem); line-height: 1.2 }
.introduction { max-width: 46rem; font-size: 1rem; overflow-wrap: anywhere }

.house { display: grid; gap: 1.5rem 2.5rem; grid-template-columns: minmax(0, 1fr); align-items: start; margin-top: 1.5rem }
aside { --gap: 1rem }

@media (width >= 52rem) {
  .house { grid-template-columns: minmax(0, 46rem) 20rem; justify-content: space-between }
  aside { position: sticky; top: 4.5rem; grid-area: 1 / 2 }
}
