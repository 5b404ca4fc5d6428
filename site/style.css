@import "stet/look";

@palette { color: #f7bf2a }

:root {
  --board: #1a142b;
  --cream: #fff5de;
  --gold: #f7bf2a;
  --faint: #c9bddb;
  --font-sans: "Iowan Old Style", "Palatino Linotype", Palatino, Georgia, "Liberation Serif", serif;
  --font-heading: var(--font-sans);
}

body { margin: 0; background: var(--board); }

main {
  display: grid;
  grid-template: minmax(min(15rem, 100dvh), 1fr) auto / minmax(0, 1fr);
  height: 100dvh;
  background: var(--board);
  color: var(--cream);
}

.street { position: relative; overflow: hidden; container-type: inline-size; }
.street canvas { position: absolute; inset: 0; width: 100%; height: 100%; outline-offset: -3px; touch-action: pinch-zoom; }
.to-top { position: absolute; top: var(--ribbon-strip); left: 1rem; border-radius: 2rem; box-shadow: 0 2px 12px #000a; }

/*
 * This is where the knob hangs. --knob-x and --knob-y come from `knob_of` in src/scene/fences.stet.
 * A narrow pen can bring it over to "Back to the top", so it stays below that button.
 *
 * --control-height is a button's height in Stet's look, and is larger on a touch screen. The look's
 * guide doesn't list it, so if it goes, the knob's tests in src/handle.tests will fail.
 */
.fence {
  --knob-size: clamp(1.9rem, 4vw, 2.9rem);
  --below-to-top: calc(var(--ribbon-strip) + var(--control-height) + 0.4rem);
  position: absolute;
  top: max(var(--knob-y), var(--below-to-top));
  bottom: 0;
  left: min(var(--knob-x), 100% - 0.6 * var(--knob-size));
  width: 3rem;
  translate: -50%;
  outline: none;
  cursor: ew-resize;
}

/* In a roomy picture with the pen beside the shops, the knob never comes near that button. */
@container (width >= 26rem) {
  .street:not(.upright) .fence { top: var(--knob-y); }
}

/* The brass knob. */
.fence::before {
  content: "";
  position: absolute;
  top: 0;
  left: 50%;
  width: var(--knob-size);
  aspect-ratio: 1;
  translate: -50%;
  border: 2px solid #221a33;
  border-radius: 50%;
  background: url(./arrows.svg) center / 72% no-repeat, radial-gradient(at 35% 30%, #ffee9c, var(--gold) 50%, #bf7c12);
  transition: scale 0.15s;
}

.fence:hover::before, .fence.dragging::before { scale: 1.15; }
.fence:focus-visible::before { outline: 3px solid var(--cream); }

.board {
  position: relative;  /* Or else the buttons' hidden words would make the page taller. */
  display: grid;
  gap: 0.55rem;
  padding: 0.65rem max(1rem, 50vw - 46rem);
  border-top: 4px double #b98c2c;
  font-variant-numeric: lining-nums tabular-nums;
}

.board p { margin: 0; }

.dials { display: grid; grid-template-columns: auto repeat(3, 1fr); gap: 0.7rem; align-items: center; }

h1 {
  margin: 0 0.6rem 0 0;
  font: italic 700 1.3rem/1.05 var(--font-heading);
  text-align: center;
  text-shadow: 1px 1px #8c1f2b, 2px 2px #8c1f2b;
}

h1 span { display: block; font-size: 1.4em; color: var(--gold); }

.dial {
  display: grid;
  grid-template-columns: auto 1fr auto;
  align-items: center;
  align-self: stretch;
  gap: 0.3rem;
  padding: 0.35rem 0.55rem;
  border: 1px solid color-mix(in srgb, var(--paint) 65%, var(--board));
  border-radius: 2rem;
  background: color-mix(in srgb, var(--paint) 17%, var(--board));
  font-size: 1.05rem;
  text-align: center;
}

.dial.baker { --paint: #dd3b36; --tint: #ff9485; --on-paint: white; }
.dial.barber { --paint: #2f6fdc; --tint: #93bdff; --on-paint: white; }
.dial.pen { --paint: var(--gold); --tint: var(--gold); --on-paint: var(--board); }
.dial p { line-height: 1.2; }
.dial b { font-size: 1.45em; font-style: italic; color: var(--tint); }
.dial small { display: block; font-size: 0.85rem; line-height: 1.2; color: var(--faint); }

/* Words that may wrap always have room to, or the picture would jump as the numbers change. */
.dial > div { container-type: inline-size; }

@container (width < 14em) {
  .dial p { min-height: 2.5lh; align-content: end; }
  .dial small { min-height: 2.1lh; }
}

.dial button {
  width: 2.5rem;
  height: 2.5rem;
  min-height: 0;
  padding: 0;
  border: 0;
  border-radius: 50%;
  background: var(--paint);
  color: var(--on-paint);
  touch-action: manipulation;
}

.dial button:hover:not([aria-disabled="true"]) { filter: brightness(1.15); }
.dial svg { stroke-width: 3.5; }

/* This fades the colors and not the whole button, so that its focus ring stays bright. */
.dial button[aria-disabled="true"] {
  background: color-mix(in srgb, var(--paint) 30%, transparent);
  color: color-mix(in srgb, var(--on-paint) 30%, transparent);
  opacity: 1;
}

.tools, .samples, .playback, .paces { display: flex; align-items: center; gap: 0.3rem; }
.tools { flex-wrap: wrap; justify-content: space-between; }
.paces { gap: 0; margin-inline: 0.3rem; }
.tally { min-width: 8em; text-align: right; color: var(--faint); white-space: nowrap; }
.pause { min-width: 5.4rem; }

.tools button {
  min-height: 2rem;
  padding: 0 0.7rem;
  border: 1px solid #4b3e68;
  border-radius: 1rem;
  background: none;
  color: var(--cream);
  font-size: 0.92rem;
  white-space: nowrap;
}

.tools button:hover { background: #33284f; }
.tools button[aria-pressed="true"] { border-color: var(--cream); background: var(--cream); color: var(--board); }
.paces button:not(:first-child) { border-left: 0; border-start-start-radius: 0; border-end-start-radius: 0; }
.paces button:not(:last-child) { border-start-end-radius: 0; border-end-end-radius: 0; }

/* The buttons close up as the window narrows, or they'd take a row from the picture. */
@media (width < 90rem) {
  .tools button { padding: 0 0.5rem; }
}

@media (width < 84rem) {
  .tools button { gap: 0.2rem; padding: 0 0.4rem; }
  .pause { min-width: 4.6rem; }
}

@media (width < 78rem) {
  .pause { min-width: 0; }

  /* These buttons keep their words for screen readers. */
  .playback > button span { position: absolute; width: 1px; overflow: hidden; clip-path: inset(50%); }
}

@media (width < 70rem) {
  .dials { grid-template-columns: repeat(3, 1fr); gap: 0.35rem; }
  h1 { grid-column: 1 / -1; margin: 0 0 0.1rem; font-size: 1.15rem; }
  h1 span { display: inline; font-size: 1em; }
  .dial { gap: 0; padding: 0.15rem 0.3rem; font-size: 0.9rem; }
  .dial small { font-size: 0.78rem; }
  .tools { justify-content: center; gap: 0.4rem 1rem; }
}

@media (width < 44rem), (height < 32rem) {
  .board { gap: 0.4rem; padding: 0.45rem; }
  .dials { grid-template-columns: 1fr; gap: 0.25rem; }
  .samples, .playback { flex-wrap: wrap; justify-content: center; gap: 0.2rem; }
  .paces { margin: 0; }
  .tools button { padding: 0 0.38rem; font-size: 0.78rem; }
  .tally { font-size: 0.78rem; }
}

/* On a phone the tally goes beside the title, or the buttons would take a row from the picture. */
@media (22rem <= width < 28rem) {
  h1 { margin-left: 0.4rem; font-size: 1rem; line-height: 1.2075rem; text-align: left; }
  .tally { position: absolute; top: 0.5rem; right: 0.85rem; }
}

/* A phone on its side has no height to spare, so the board goes beside the picture. */
@media (height < 32rem) and (width >= 30rem) and (orientation: landscape) {
  main { grid-template: minmax(0, 1fr) / minmax(0, 1fr) 18rem; }
  .board { align-content: safe center; overflow-y: auto; border-top: 0; border-left: 4px double #b98c2c; }
  .dial > div { container-type: normal; }
}
