@import "stet/look";

/* The build works out the page's colors from this one. `stet doc PAGE-PARTS.look` has the other settings, and the classes. */
@palette { color: #a8650f; gray: warm }

:root {
  --font-heading: "Iowan Old Style", "Palatino Linotype", Charter, Georgia, serif;
  --wheat: light-dark(#e3ac3f, #c8922c);
  --wheat-pale: light-dark(#f8e5b4, #5e4a1e);
  --wheat-dark: light-dark(#96600c, #f0c468);
  --book: light-dark(#27599b, #8db8f2);
  font-variant-numeric: tabular-nums;
}

/* A name, a note or a reason may have no spaces to break at. The look would cut some off. */
body { overflow-wrap: anywhere }
.list small, td.name { white-space: normal }
td.name { min-width: 5rem }
.brand, nav { overflow-wrap: normal }

/* With its allowances, the list of accepted sheets only fits a tablet if it breaks at spaces. */
.working :is(td, th, th button) { white-space: normal; overflow-wrap: normal }
.working .row-link { white-space: nowrap }

.book { color: var(--book) }
.estimate { font-size: 1rem; font-weight: 500; color: var(--foreground) }
.stats { margin-block-end: 1.75rem }
h1 .badge { font-family: var(--font-sans); letter-spacing: 0; vertical-align: middle }
.stats .double { grid-column: span 2 }

.alert + .stats { margin-block-start: 1.75rem }
.alert { max-width: none }
main.narrow { max-width: 34rem; margin-inline: auto }
nav .badge { background: var(--primary); color: var(--primary-foreground) }

.me { display: flex; align-items: center; gap: 0.5rem; color: inherit; text-decoration: none }
.me .wide-only { max-width: 20vw; white-space: normal }
.shell > header { height: auto; min-height: 3.25rem }

.field { display: grid; gap: 0.25rem; align-content: start }

/* Two fields side by side, where there's room. */
.pair { display: grid; gap: 1rem; grid-template-columns: repeat(auto-fit, minmax(9rem, 1fr)) }

.welcome {
  display: grid;
  grid-template-columns: repeat(auto-fit, minmax(min(20rem, 100%), 1fr));
  place-content: center;
  align-items: center;
  gap: 2.5rem;
  max-width: 58rem;
  min-height: 100dvh;
  margin-inline: auto;
  padding: 1.5rem;
}
.welcome .row { margin-block-end: 1.5rem }
.welcome h1 { font-size: 2.5rem; line-height: 1.1; margin-block-end: 0.75rem }
.welcome hgroup p { font-size: 1.125rem }

.sign-in { width: 100%; max-width: 24rem; margin-inline: auto }
.signed-out { visibility: hidden }
.sign-in-again { width: 26rem; border: 0; background: none; box-shadow: none }
.sign-in-again[open] { display: grid; gap: 1rem }
.sign-in-again > .row { order: -1 }
.sign-in-again::backdrop { background: var(--background) }
fieldset[name=code] { display: contents }
