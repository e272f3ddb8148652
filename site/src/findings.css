.conflict { border-color: var(--destructive) }
.conflict h2 { color: var(--destructive) }

.suspect {
  display: grid;
  gap: 0.375rem;
  align-content: start;
  justify-items: start;
  padding: 1rem;
  border-radius: var(--radius);
  background: var(--background);
  border: 1px solid var(--border);
}
.suspect p { margin: 0 }
.suspect strong { font-size: 1.25rem }
