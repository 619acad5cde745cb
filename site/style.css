@import "stet/look";

@palette { color: #c8402f }

:root {
  --ink: #2b2233;
  --ivory: #fff8e7;
  --red: #c8402f;
  --felt: #a3212b;
  --font-size: 1rem;
  --radius: 0.7rem;
  --font-heading: Georgia, serif;
}

main { position: fixed; inset: 0; overflow: hidden; color: var(--ink); user-select: none; -webkit-user-select: none; }
canvas { display: block; width: 100%; height: 100%; touch-action: none; cursor: grab; }
canvas:active { cursor: grabbing; }

/* Everything that floats over the street is a piece of ivory card. */
.gauge, .hud button, .title-card, dialog {
  border: 2px solid var(--ink);
  border-radius: 0.9rem;
  background: var(--ivory);
  color: var(--ink);
  box-shadow: 0 4px 0 #2b223355;
}

:is(.routes, .choices) button:not(.primary) { background: #f3e5c6; }
:is(.routes, .choices) button:not(.primary):hover { background: #ebd6a8; }
.toasts { user-select: text; -webkit-user-select: text; }
kbd { color: var(--ink); }

/* The figures and buttons that show during a trip */
.hud { position: absolute; inset-inline: 0; display: flex; gap: 0.6rem; padding: 0.8rem; pointer-events: none; }
.hud button { pointer-events: auto; }
header.hud { top: 0; align-items: start; }
footer.hud { bottom: 0; align-items: center; }
.tools { display: flex; gap: 0.5rem; margin-left: auto; }
.tools button { width: 2.75rem; height: 2.75rem; touch-action: none; }

.gauge { flex: 0 1 17rem; padding: 0.3rem 0.7rem 0.55rem; font-variant-numeric: tabular-nums; }
.gauge p { display: flex; gap: 0.4rem; justify-content: space-between; align-items: baseline; margin: 0 0 0.15rem; font-size: 0.85rem; white-space: nowrap; }
.gauge b { font-size: 1.35rem; }
.gauge progress { display: block; width: 100%; margin: 0.6rem 0; }
.gauge.tour { align-self: stretch; padding-bottom: 0.3rem; }
.gauge.tour p + p { font-weight: 700; }
.gauge.hurry { background: var(--felt); color: var(--ivory); }

.keyboard { position: relative; height: 1.3rem; overflow: hidden; border: 1px solid var(--ink); border-radius: 3px; background: var(--ink); }
.keyboard > * { position: absolute; top: 0; height: 100%; background: white; box-shadow: inset -0.5px 0 #0008; }
.keyboard > .black { z-index: 1; height: 60%; background: var(--ink); }
.keyboard > .broken { background: var(--felt); }
.keyboard > .pressed { background: #ffc233; }

.efforts { display: flex; flex: none; gap: 0.6rem; }
.efforts button { display: grid; grid-template-columns: 1fr; gap: 0.2rem; width: 7.5rem; height: auto; padding: 0.7rem; font-weight: 700; touch-action: none; }
.hud .efforts [aria-pressed=true] { translate: 0 3px; background: #ffc233; box-shadow: none; }
.heat { height: 0.4rem; overflow: hidden; border-radius: 0.2rem; background: #2b223322; }
.heat span { display: block; height: 100%; background: var(--red); }

.coach { margin: 0 auto; padding: 0.5rem 1.1rem; border-radius: 1.25rem; background: #2b2233d9; color: var(--ivory); font-weight: 600; text-align: center; }

/* When a card is too tall for the window, one part of it scrolls, and its choices stay in view. */
.title-card, dialog[open] { display: flex; flex-direction: column; }
:is(.title-card, dialog) > * { flex: none; }
:is(.title-card, dialog) > .scrolls { flex: 0 1 auto; overflow-y: auto; }
dialog[open] { max-height: calc(100% - 0.75rem); }

/* This leaves room for a focus ring. */
dialog > .scrolls { margin-inline: -0.3rem; padding-inline: 0.3rem; }

/* The title card */
.title-card { position: absolute; top: 50%; right: 4vw; translate: 0 -50%; gap: 1rem; width: clamp(21rem, 44vw, 26rem); max-height: 96%; overflow: auto; padding: 1.6rem; container-type: inline-size; }
.title-card p { margin: 0; }
h1 { margin: 0; font: bold min(3.2rem, 14.3cqw)/0.95 var(--font-heading); }
h1 em { color: var(--red); font-weight: normal; }
.routes { display: grid; gap: 0.5rem; }
.route { display: grid; grid-template-columns: 1fr auto; gap: 0 0.5rem; height: auto; padding: 0.55rem 0.9rem; text-align: left; white-space: normal; }
.route b { font: bold 1.2rem var(--font-heading); }
.route small { grid-row: 2; color: inherit; font-weight: normal; }
.best { grid-area: 1 / 2 / 3; font-size: 0.85rem; font-weight: 700; }
.keys-help { display: flex; flex-wrap: wrap; gap: 0.3rem; justify-content: space-between; font-size: 0.85rem; }

/* The pause menu and the final count */
dialog::backdrop { background: #2b223340; backdrop-filter: none; }
dialog h2 { font: bold 1.8rem/1.1 var(--font-heading); }
.choices { display: flex; flex-wrap: wrap; gap: 0.5rem; justify-content: center; }
.results { width: min(46rem, 94vw); max-width: none; text-align: center; }
.results h2 { margin: 0; padding: 0; outline: none; }
.results h2 b { color: var(--red); font-size: 2.4em; }
.docket { font-size: 0.8rem; letter-spacing: 0.1em; text-transform: uppercase; }
.results .verdict { margin-top: 0; font: italic 1.15rem var(--font-heading); }
.results .keyboard { height: min(5.5rem, 15vh, 15vw); margin-top: 0.8rem; border-top: 0.4rem solid #5d2c22; cursor: pointer; }
.results .recital { margin: 0.3rem 0 1rem; font-size: 0.9rem; }
.results .scrolls > :last-child { margin-bottom: 0; }
.tally { display: flex; gap: 0.5rem; justify-content: space-evenly; }
.tally div { display: flex; flex-direction: column-reverse; justify-content: start; }
.tally dt { margin: 0; font-size: 0.8rem; }
.tally dd { margin: 0; font-size: 1.4rem; font-weight: 700; }

/* A tour's halls and its last card */
.tour-card { padding-inline: 1rem; }
.tour-card :is(.docket, .tally) { margin-block: 0 0.5rem; }
.purse { color: var(--red); }
.tuner { align-items: center; padding-block: 0.5rem; border-block: 1px solid #2b223333; outline: none; }
.tuner p { width: 100%; margin: 0; font-size: 0.9rem; }
.tour-card .ending { display: flex; flex-wrap: wrap; gap: 0 0.6rem; justify-content: space-between; margin: 0 0 0.3rem; font: bold 1.05rem var(--font-heading); }
.ledger { max-height: max(100dvh - 31rem, 6rem); }
.ledger :is(th, td) { height: auto; padding: 0.15rem 0.5rem; background: var(--ivory); }
.tour-card .halls-paid { margin: 0 0 0.3rem; font-size: 0.9rem; text-align: left; }
.tour-card .scroll-hint { display: flex; gap: 0.3rem; justify-content: center; align-items: center; margin: 0; border-radius: 0 0 0.5rem 0.5rem; background: #ffc233; font-size: 0.85rem; font-weight: 700; }
.choices small { color: inherit; }

/*
  Windows. Each gets every block below that it fits, and a later block wins.

  Four steps tighten the page as the window gets lower, and each adds to those before it. A narrow
  window takes the outer part of the first three, whatever its height. A rem is usually 16 pixels.

    Height up to    If it's that low, or narrow    Only if it's that low
    41rem  656px    a smaller title card
    36rem  576px    smaller headings and choices   a tighter count, in two columns on a tour
    32rem  512px    smaller gauges and advice      a tighter title card
    21rem  336px                                   routes in two columns, and a smaller count

  cards.tests measures the cards just past these sizes, so change its lists along with them.
*/

/* Step 1: a phone, or a short window on a laptop */
@media (max-width: 40rem), (max-height: 41rem) {
  .title-card { gap: 0.6rem; padding: 0.9rem 1rem; font-size: 0.85rem; }
  h1 { font-size: 1.7rem; }
  .route { padding-block: 0.3rem; }
  .route b { font-size: 1rem; }
  .route small { font-size: 0.8rem; line-height: 1.2; }
}

/* Step 2: too little room for a count at full size */
@media (max-width: 40rem), (max-height: 36rem) {
  .tour-card .choices button { padding-inline: 0.6rem; font-size: 0.9rem; }
  .tour-card:has(.ledger) .choices button { padding-inline: 0.45rem; }
  dialog h2 { font-size: 1.3rem; }

  @media (max-height: 36rem) {
    .results { padding-block: 0.5rem 0.7rem; }
    .results > *, .results :is(.docket, .keyboard, .recital, .verdict) { margin-block: 0 0.25rem; }
    .tally dd { font-size: 1.1rem; }

    /* A tour's money goes beside the count. */
    @media (orientation: landscape) {
      .tour-card[open] { display: grid; grid-template: minmax(0, 1fr) auto / 4fr 5fr; gap: 0 1rem; align-items: center; }
      .tour-card > .scrolls { max-height: 100%; }
      .ledger { max-height: calc(100dvh - 12.5rem); }
      .tour-card > .choices { grid-column: 1 / 3; }
    }
  }
}

/* Step 3: a phone, held either way */
@media (max-width: 40rem), (max-height: 32rem) {
  .gauge b { font-size: 1rem; }
  .gauge p { font-size: 0.75rem; }
  .coach { font-size: 0.85rem; }

  @media (max-height: 32rem) {
    .title-card { gap: 0.4rem; padding-block: 0.5rem; line-height: 1.25; }
    .routes { gap: 0.25rem; }
    .route { min-height: 0; padding-block: 0.15rem; }
  }
}

/* Step 4: a phone that's held sideways, with its address bar showing */
@media (max-height: 21rem) {
  .title-card { width: 30rem; }
  .routes { grid-template-columns: 1fr 1fr; }
  .route small { grid-column: 1 / 3; }
  .best { grid-area: 1 / 2; }
  .results h2 b { font-size: 1.4em; }
  .results .verdict { font-size: 1rem; }
}

/* On the narrowest phones, the count's six figures go in two rows, and a hall's four close up. */
@media (max-width: 24rem) {
  .scrolls > .tally { display: grid; grid-template-columns: repeat(3, 1fr); }
  .tally dd { font-size: 1.1rem; }
}

/* In a wide window, the advice is centered. */
@media (min-width: 70rem) {
  footer.hud { padding-right: 17rem; }

  /* Where there's room, the count leaves the delivered piano in view. */
  @media (min-height: 21rem) and (min-aspect-ratio: 3 / 2) {
    .results { width: min(46rem, 44vw); margin-right: 2.5vw; }
  }
}

/* In a tall window, the title card sits in the sky. */
@media (orientation: portrait) {
  .title-card { top: 1rem; right: 50%; translate: 50% 0; width: min(26rem, 92vw); }
  footer.hud { flex-direction: column-reverse; align-items: start; padding-right: 0.8rem; }
  .tools { flex-direction: column-reverse; }

  /* A third gauge goes in a row of its own. */
  header.hud:has(.tour) { display: grid; grid-template-columns: 1fr 1fr auto; }
  header.hud .tools { grid-area: 1 / 3 / 3; }
  .gauge.tour { grid-area: 2 / 1 / 3 / 3; }
}

/* A touch screen has no use for help with the keys. */
@media (hover: none) {
  .keys-help, dl.shortcuts { display: none; }
}
