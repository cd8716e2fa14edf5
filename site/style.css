@import "stet/look";

/* The build works out the page's colors from this one. Green and amber are kept for answers. */
@palette { color: #7b3562; gray: warm }

:root {
  --radius: 0.7rem;
  --font-size: 1rem;
  --font-heading: "Iowan Old Style", Charter, "Bitstream Charter", Georgia, serif;
  --background: light-dark(#fbf7f2, #171314);
  --yes: light-dark(#1d6b45, #7fd6a6);
  --yes-tint: light-dark(#e3f3e8, #172b20);
  --maybe: light-dark(#875200, #f2c069);
  --maybe-tint: light-dark(#fdf0d3, #33270f);
  --no: light-dark(#96393b, #f0a3a3);
  --no-tint: light-dark(#f9e6e3, #361c1c);
}

main.flow:not(.narrow) { max-width: 58rem }
h1 { font-size: clamp(1.7rem, 5vw, 2.3rem) }
h2 { font-family: var(--font-heading); font-size: 1.45rem }
h3 { font-size: clamp(1rem, 4vw, 1.1rem); text-wrap: wrap }
h1, h2, h3, p { overflow-wrap: anywhere }

.top-bar { display: flex; align-items: center; gap: 0.75rem; padding: 0.7rem max(1rem, 50% - 27rem); border-bottom: 1px solid var(--border); background: var(--card) }
.top-bar a { display: flex; align-items: center; gap: 0.5rem; text-decoration: none }
.top-bar .wordmark { margin-inline-end: auto; color: var(--primary-text); font: 700 1.25rem var(--font-heading); white-space: nowrap }
.top-bar .me { color: inherit }
.top-bar .me .wide-only { max-width: 12rem; overflow: hidden; text-overflow: ellipsis; white-space: nowrap }

/* An element with one of these classes sets the colors for what's in it. */
.tone-yes { --ink: var(--yes); --tint: var(--yes-tint) }
.tone-could_rearrange { --ink: var(--maybe); --tint: var(--maybe-tint) }
.tone-no { --ink: var(--no); --tint: var(--no-tint) }
.tone-quiet { --ink: var(--muted-foreground); --tint: var(--muted) }

.grow { flex: 1 1 9rem; min-width: 0 }
.grow:not(.stack) > :is(h2, h3, p) { margin-block: 0.15rem }
.cards { display: grid; grid-template-columns: minmax(0, 1fr); gap: 0.75rem; margin: 0; padding: 0; list-style: none }
.cards > li { margin: 0 }
.note { white-space: pre-line; max-width: 42rem }

.sign-in { width: 100%; max-width: 24rem; margin-inline: auto }
.sign-in button { width: 100% }
.signed-out { visibility: hidden }
.sign-in-again { width: 26rem; border: 0; background: none; box-shadow: none }
.sign-in-again[open] { display: grid; gap: 1rem }
.sign-in-again > .row { order: -1 }
.sign-in-again::backdrop { background: var(--background) }
fieldset[name=code] { display: contents }
