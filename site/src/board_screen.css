.board {
  display: grid;
  grid-template-columns: repeat(auto-fill, minmax(min(21rem, 100%), 1fr));
  gap: 1rem;
  padding: 0;
  list-style: none;
}

.silo-card {
  position: relative;
  display: grid;
  grid-template: 1fr auto / auto 1fr;
  gap: 1rem;
  margin: 0;
}
.silo-card:hover { border-color: var(--input) }
.silo-card.troubled { border-color: var(--destructive) }
.silo-card > div { display: grid; gap: 0.25rem; align-content: start; min-width: 0 }

/* The name's link covers the card, and the button stays above it. */
h2 a { color: inherit; text-decoration: none }
h2 a::after { content: ""; position: absolute; inset: 0 }
footer .button { position: relative }

footer { grid-column: 1 / -1; display: flex; align-items: center; justify-content: space-between; gap: 1rem }
footer span { display: block }

p { margin: 0 }
.status { white-space: normal; align-items: baseline }
.stated { margin-block: 0.75rem 0.25rem; font-size: 1.25rem; font-weight: 600 }
