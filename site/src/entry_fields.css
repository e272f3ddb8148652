.depth-entry { display: grid; grid-template-columns: 1fr auto; gap: 1.25rem }
.depth-entry :global(input) { height: auto; font-size: 1.75rem; font-weight: 600 }
.depth-entry > :global(svg) { margin: 0 }
output strong { display: block; font-size: 1.125rem }
