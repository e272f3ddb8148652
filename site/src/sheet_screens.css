/* A figure that's too wide for its column moves to the next row, and isn't broken. */
.stats { display: flex; flex-wrap: wrap; overflow-wrap: normal }
.stats > div { flex: 1 1 9rem; min-width: min-content }
