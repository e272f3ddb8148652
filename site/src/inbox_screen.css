article { display: grid; gap: 0.75rem 1.5rem; align-items: center }
article > * { margin: 0; min-width: 0 }
article > :empty { display: none }
h3 { display: flex; flex-wrap: wrap; align-items: center; gap: 0.5rem }
.figures { margin-block-start: 0.5rem; font-size: 1.125rem; font-weight: 600 }

@media (min-width: 60rem) {
  article { grid-template-columns: 1fr 1.1fr 12rem }
  article > :global(.sheet-buttons) { grid-column: 3; justify-content: end }
}
