.chart { margin-inline: 0; font-size: 0.8125rem; color: var(--muted-foreground) }
.plot { position: relative; display: flex; height: 19rem; margin: 1.5rem 0 2.5rem 4rem }

.tick, .book-line { position: absolute; inset-inline: 0; pointer-events: none }
.tick { border-top: 1px solid var(--border) }
.tick span { position: absolute; right: calc(100% + 0.5rem); translate: 0 -50%; white-space: nowrap }

.book-line { z-index: 1; border-top: 2px dashed var(--book); translate: 0 1px }

.slot { position: relative; flex: 1; min-width: 0 }
.slot a { position: absolute; inset: 0; color: inherit }
.slot a:hover { background: color-mix(in srgb, var(--foreground) 5%, transparent) }
.slot small { position: absolute; top: calc(100% + 0.375rem); left: 50%; translate: -50% }

.so-far { position: absolute; inset-inline: 0; min-height: 2px; background: var(--wheat); opacity: 0.55 }

.bar {
  position: absolute;
  left: 50%;
  translate: -50%;
  width: min(0.5rem, 45%);
  min-height: 4px;
  border-radius: 2px;
  background: var(--wheat-dark);
}
.bar.aside { background: none; outline: 1px dashed var(--muted-foreground) }
.bar.aside + small { text-decoration: line-through }
.named .bar { background: var(--destructive) }
.slot .named { color: var(--destructive); font-weight: 700 }

figcaption { display: flex; flex-wrap: wrap; gap: 0.25rem 1.25rem }
.key::before { content: ""; display: inline-block; height: 0.875rem; margin-inline-end: 0.4rem; vertical-align: -0.15rem }
.key.reading::before { width: 0.375rem; border-radius: 2px; background: var(--wheat-dark) }
.key.left-out::before { width: 0.375rem; outline: 1px dashed }
.key.book::before { width: 1.25rem; height: 0.45rem; border-top: 2px dashed }
.key.overlap::before { width: 1.25rem; background: var(--wheat); opacity: 0.55 }

/* On a phone there's only room to number some of the bars. */
@media (max-width: 48rem) {
  .crowded .slot:not(:nth-last-child(4n + 1)) a:not(.named) small { display: none }
}
