.silo { flex: none; width: 5.25rem; overflow: visible }
.wall { fill: var(--muted) }
.certain { fill: var(--wheat) }
.possible { fill: var(--wheat-pale); stroke: var(--wheat-dark); stroke-width: 0.4 }
.disputed { fill: var(--destructive); fill-opacity: 0.75 }
.ribs { stroke: var(--foreground); stroke-opacity: 0.12; stroke-width: 0.6 }
.outline { fill: none; stroke: var(--muted-foreground); stroke-width: 1.2; stroke-linejoin: round }
.book-mark { fill: var(--book) }
text { fill: var(--muted-foreground); font-size: 20px; text-anchor: middle }
