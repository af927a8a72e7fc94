@import "stet/look";
@import "./scene.css";

@palette { color: #c8401f; gray: warm }

:root {
  --ink: #33241f;
  --cream: #fff8ea;
  --soil: #33241f;
  --gold: #ffc53d;
  --good: #1f7a45;
  --bad: #c8321a;
  --radius: 12px;
  --font-heading: "Iowan Old Style", "Palatino Linotype", Palatino, Georgia, serif;
}

/* A side of the wheel and its humps share a color. */
.side-1 { --side: #f58f6c }
.side-2 { --side: #6cc5c0 }
.side-3 { --side: #f7d065 }
.side-4 { --side: #b3a0e6 }
.side-5 { --side: #a4cf72 }
.side-6 { --side: #f4a3c4 }
.side-7 { --side: #84b6f0 }
.side-8 { --side: #d9bc98 }

/* The frame */

.game {
  display: grid;
  grid-template: auto minmax(min(17rem, 100dvh), 1fr) auto / minmax(0, 1fr);
  min-height: 100dvh;
  color: var(--ink);
  background: var(--soil);
  outline: none;
}

.bar {
  display: flex;
  align-items: center;
  gap: 0.25rem 1.5rem;
  padding: 0.35rem 1.25rem;
  background: var(--cream);
}

.bar h1 { margin: 0; font-size: 1.35rem; line-height: 1.1 }

.rack { display: flex; gap: 0.2rem; margin-inline: auto }

.rack button {
  display: grid;
  flex: 0 1 3.4rem;
  gap: 0.1rem;
  justify-content: center;
  justify-items: center;
  width: 3.4rem;
  min-width: 0;
  padding: 0.2rem 0 0.3rem;
  border-radius: 10px;
}

.rack button:hover { background: #0001 }
.rack button[aria-current="true"] { background: #ffe7a6; box-shadow: inset 0 0 0 2px var(--gold) }
.rack .shape { width: min(2.1rem, 9vw); height: 1.9rem }
.rack .shape path { fill: #fff; stroke: var(--ink); stroke-width: 13; stroke-linejoin: round }
.rack .shape circle { fill: var(--ink) }
.rack .rating { font-size: min(0.75rem, 2.9vw) }
.rack .rush { align-content: center; min-width: 2.7rem; font-size: 0.7rem; font-weight: 700; line-height: 1; white-space: normal; text-align: center }
.rack .rush svg { width: 1.25rem; height: 1.25rem; color: var(--bad) }

.tools { display: flex; gap: 0.2rem; align-items: center }
.tools svg { width: 1.25rem; height: 1.25rem }

.stage { position: relative; overflow: hidden }
.scene { position: absolute; inset: 0; width: 100%; height: 100% }

.hold-area {
  cursor: pointer;
  touch-action: none;
  user-select: none;
  -webkit-user-select: none;
  -webkit-touch-callout: none;
  -webkit-tap-highlight-color: transparent;
}

/* What's written over the picture */

.heads-up {
  position: absolute;
  inset: 1rem 1.25rem auto;
  display: flex;
  gap: 1rem;
  align-items: start;
  justify-content: space-between;
  pointer-events: none;
}

.sky-night .heads-up { color: var(--cream) }
.heads-up h2 { margin: 0; color: inherit; font: 700 2rem/1.1 var(--font-heading) }
.heads-up p { margin: 0; color: inherit }
.heads-up hgroup { max-width: 20rem }
.gauge { flex: none; min-width: 13rem; text-align: right }
:is(.gauge, .lead) strong { font: 700 2rem/1.1 var(--font-heading); font-variant-numeric: tabular-nums }

.gauge-track {
  height: 0.9rem;
  margin-top: 0.3rem;
  overflow: hidden;
  border: 2px solid;
  border-radius: 1rem;
  background: #fff8;
}

.gauge-track div { height: 100%; transition: width 0.5s }

.progress, .rush-hint { display: block }
.progress span, .heads-up .date { white-space: nowrap }
.lead { flex: 0 1 min(13rem, 19vw); min-width: 4.5rem; margin-left: auto; white-space: nowrap }
.lead .gauge-track { display: block; width: 100%; fill: var(--good) }
.lead.low .gauge-track { fill: var(--bad) }

/* The result */

.stage { --result-width: 19rem; --result-margin: max(1.25rem, 50% - 46rem) }

/* The picture slides aside ahead of the result, which then covers only what's past its viewBox. */
.decided .scene { width: calc(100% - var(--result-width) - var(--result-margin)); overflow: visible }

@media (prefers-reduced-motion: no-preference) {
  .decided:not(:has(.result)) .scene { transition: width 1.2s ease-in-out }
}

.result {
  position: absolute;
  inset: 50% var(--result-margin) auto auto;
  display: grid;
  gap: 0.5rem;
  justify-items: center;
  width: var(--result-width);
  max-height: calc(100% - 0.75rem);
  padding: 1.25rem;
  overflow-y: auto;
  translate: 0 -50%;
  border: 2.5px solid var(--ink);
  border-radius: 18px;
  background: var(--cream);
  box-shadow: 0 6px #0003;
  text-align: center;
}

.result h2 { margin: 0; font: 700 1.6rem/1.15 var(--font-heading) }
.result p { margin: 0 }
.rush-score strong { display: block }
.result > .row { justify-content: center; margin-top: 0.4rem }
.result .rating { font-size: 2.5rem }
.rating { display: flex; line-height: 0 }
.rating svg { width: 1em; height: 1em; color: #b5a590; stroke-width: 1.5 }
.rating .earned svg { color: var(--ink); fill: var(--gold) }

/* The dashboard */

.dashboard {
  display: grid;
  grid-template-columns: minmax(0, 1fr) minmax(0, 22rem);
  gap: 0.75rem 1.5rem;
  align-items: center;
  width: min(100%, 72rem);
  margin-inline: auto;
  padding: 0.9rem 1.25rem 1.1rem;
  color: var(--cream);
}

.strip { --line: var(--cream); grid-column: 1 / -1; margin: 0 }
.strip figcaption { display: flex; justify-content: space-between; margin: 0 0 0.3rem; color: #d9c7b4 }
.strip ol { display: flex; margin: 0; padding: 0; list-style: none }

.strip li {
  position: relative;
  flex: 1 1 0;
  min-width: 0;
  margin: 0;
  border-bottom: 4px solid color-mix(in srgb, var(--side) 30%, transparent);
  background: #0003;
}

.strip li:nth-child(even) { background: #0002 }
.strip li.cast { border-color: var(--side) }
.strip svg { display: block; width: 100%; height: 3.25rem }
.strip path { vector-effect: non-scaling-stroke }
.strip .trace { stroke-width: 2 }

.strip .loss {
  position: absolute;
  inset: auto 0 0;
  font-size: 0.8rem;
  font-weight: 700;
  text-align: center;
}

/* A figure keeps to the side of the level line that the trace has left clear. */
.strip .dipped .loss { inset: 0 0 auto }

.sides { display: flex; gap: 0.4rem; margin: 0; padding: 0; list-style: none }

.sides li {
  display: grid;
  flex: 0 1 6.5rem;
  min-width: 0;
  margin: 0;
  padding: 0.4rem 0;
  border: 2px solid var(--side);
  border-radius: 10px;
  color: var(--side);
  line-height: 1.25;
  text-align: center;
  white-space: nowrap;
}

.sides small { color: inherit }
.sides strong { font-size: 1.15rem; font-variant-numeric: tabular-nums }
.sides [aria-current="step"] { color: var(--ink); background: var(--side) }

.pedal {
  display: grid;
  gap: 0;
  justify-content: center;
  width: 100%;
  padding: 0.55rem 1rem;
  border-radius: 14px;
  color: var(--ink);
  background: var(--gold);
  box-shadow: 0 5px #b57e12;
  scroll-margin-bottom: 5px;
  line-height: 1.25;
  text-align: center;
}

.pedal strong { font: 700 1.4rem var(--font-heading) }
.pedal small { color: inherit }
.pedal.down { translate: 0 4px; box-shadow: 0 1px #b57e12 }
.pedal:focus-visible { outline: 2px solid var(--cream); outline-offset: 3px }
.pedal[aria-disabled="true"] { opacity: 0.35 }

/* The dialogs */

dialog { padding-bottom: 0; background: var(--cream) }
dialog h2 { font: 700 1.6rem/1.15 var(--font-heading) }
dialog.help { width: min(36rem, 100vw - 1rem); max-width: none }
dialog.hump-log { width: min(37rem, 100vw - 1rem); max-width: none; background: var(--background) }
.side-dot { padding: 0.1rem 0.5rem; border-radius: 1rem; background: var(--side); font-weight: 700 }

/* The browser scrolls a dialog to its focused button, so the row of buttons always stays in view. */
dialog > :is(footer, .confirm-buttons) {
  position: sticky;
  bottom: 0;
  z-index: 5;
  padding-block: 0.75rem;
  border-top: 1px solid #0002;
  background: inherit;
}

/* Anything else that takes the focus is scrolled clear of that row. */
dialog:has(> :not(footer, .confirm-buttons):focus-within) { scroll-padding-bottom: 7rem }

/* The notices, which keep to the top since the pedal and the dialogs' buttons are at the foot */

.toasts { --toasts-inset: 0 0 auto; width: min(36rem, 100% - 1rem); margin-inline: auto }
.toast { overflow-wrap: anywhere }

/* Stet can withdraw only a toast that has a button, so link.stet gives each of ours a blank one. */
.toast button:empty { display: none }

/* A large window has room for them in the sky, clear of the rack. */
@media (min-width: 62.01rem) and (min-height: 44rem) {
  .toasts { --toasts-inset: 4rem 0 auto }
}

/* The workshop */

dialog.workshop { width: min(58rem, 100vw - 1rem); max-width: none }
.bench { display: grid; grid-template-columns: minmax(0, 5fr) minmax(0, 6fr); gap: 1.5rem }
.bench .stack { grid-template-columns: minmax(0, 1fr); align-content: start }
.board svg { display: block; width: 100%; user-select: none }
.board p { min-height: 1.5em; margin: 0; text-align: center }
.board .key-hint { visibility: hidden; font-size: 0.85rem }
.board:has(:focus-visible) .key-hint { visibility: visible }
.board .ring { fill: #fff; stroke: #b5a590; stroke-width: 1.5; stroke-dasharray: 4 5 }
.board .hub { fill: var(--ink) }
.board .whole { fill: transparent }
.board :is(.whole, .hub) { cursor: move }
.board .corner { fill: #fff; stroke: var(--ink); stroke-width: 2.5; cursor: grab }
.board .corner:hover { fill: var(--gold) }
.board :focus { outline: none }
.board :focus-visible { stroke: #2458c9; stroke-width: 5 }
.preview { display: block; width: 100%; border-radius: 12px; background: #d5edf5 }
.workshop .sides li { color: var(--ink); background: var(--side) }
.workshop .sides strong { font-size: 0.95rem }

/* Narrower windows, and phones */

@media (max-width: 78rem) {
  .stage:has(.result) .callout { visibility: hidden }

  /* The picture would slide under the hint. */
  .decided hgroup p { display: none }
}

@media (max-width: 62rem) {
  .bar { flex-wrap: wrap; column-gap: 0.5rem; padding-inline: 0.75rem }
  .tools { margin-inline-start: auto }
  .rack { order: 1; justify-content: center; width: 100% }
}

@media (max-width: 44rem) {
  dialog.hump-log, dialog.workshop { padding: 1rem 1rem 0 }
  .hump-log.with-legs :has(> table) { margin-inline: -1rem; padding-inline: 0 6px; max-width: none }
  .hump-log :is(th, td) { padding-inline: 0.2rem }
  .hump-log th svg { display: none }
}

/* A phone that's upright. */
@media (max-width: 44rem) and (min-height: 32.01rem), (max-width: 32.99rem) {
  .bar h1 { flex: 1; font-size: 1.05rem }
  .tools { gap: 0 }
  .heads-up { inset: 0; padding: 0.5rem 0.75rem }

  /* The sky is too small for the hint, so it goes under the picture. */
  .scene { height: calc(100% - 1.4rem) }

  .heads-up hgroup p {
    position: absolute;
    inset: auto 0 0;
    display: grid;
    place-items: center;
    min-height: 2.4rem;
    padding-inline: 0.75rem;
    color: var(--cream);
    background: var(--soil);
    font-size: 0.8rem;
    line-height: 1.25;
    text-align: center;
  }

  .heads-up h2, :is(.gauge, .lead) strong { font-size: 1.5rem }
  .gauge { min-width: 7rem }
  :is(.gauge, .lead) span { display: block; line-height: 1 }
  .gauge-track { height: 0.6rem }

  /* There's no room beside the picture, so the result goes over it. */
  .decided .scene { width: 100% }

  .result {
    inset: 50% 50% auto auto;
    gap: 0.25rem;
    width: min(21rem, 100% - 1.5rem);
    padding: 0.7rem;
    translate: 50% -50%;
  }

  .result .rating { font-size: 1.75rem }
  .dashboard { grid-template-columns: minmax(0, 1fr); padding: 0.25rem 0.75rem 1rem }
  .strip figcaption { font-size: 0.75rem }
  .strip .loss { font-size: 0.6rem; letter-spacing: -0.03em }
  .sides { gap: 0.25rem }
  .sides li { flex-grow: 1 }
  .sides strong, .workshop .sides strong { font-size: min(1rem, 3.1vw) }
  .sides small { font-size: min(0.75rem, 2.8vw) }
  .pedal { padding-block: 0.9rem }
  .bench { grid-template-columns: minmax(0, 1fr); gap: 0.75rem }
  .board svg { max-width: 16rem; margin-inline: auto }
}

/* A phone on its side has no height to spare. */
@media (max-height: 32rem) and (min-width: 33rem) {
  .game { grid-template-rows: auto minmax(11rem, 1fr) auto }
  .bar { flex-wrap: nowrap; padding-block: 0.1rem }
  .bar h1 { font-size: 0.95rem }
  .rack { order: 0; width: auto; min-width: 0 }
  .heads-up { top: 0.5rem }
  .heads-up h2, :is(.gauge, .lead) strong { font-size: 1.3rem }
  .heads-up hgroup { max-width: 13rem }
  .gauge-track { height: 0.6rem }
  .stage:has(.result) :is(.gauge, .lead) { display: none }
  .stage { --result-width: 24rem }
  .result { gap: 0.15rem; padding: 0.4rem; font-size: 0.8rem }
  .result .rating { font-size: 1.4rem }
  .result h2 { font-size: 1.15rem }
  .dashboard { grid-template-columns: minmax(0, 1fr) 11rem; gap: 0.3rem 1rem; padding-block: 0.3rem 0.6rem }
  .strip figcaption, .pedal small { display: none }
  .strip svg { height: 2rem }
  .sides li, .pedal { padding-block: 0.1rem }
  .sides strong { font-size: 0.9rem }
  .pedal { min-height: 2.4rem }
  .board svg { max-width: max(100dvh - 11.5rem, 10rem); margin-inline: auto }
  .preview { max-width: max(177dvh - 24.5rem, 12rem); margin-inline: auto }
}

/* A small one has no room for the title either. */
@media (max-height: 32rem) and (min-width: 33rem) and (max-width: 35.99rem) {
  .game { grid-template-rows: auto minmax(10.5rem, 1fr) auto }
  .bar h1 { position: absolute; clip-path: inset(50%) }
  .heads-up hgroup { max-width: 11rem; font-size: 0.8rem }
  .gauge { min-width: 9rem }
  .dashboard { column-gap: 0.5rem; padding-inline: 0.5rem }
  .sides { gap: 0.15rem }
  .sides :is(small, strong), .workshop .sides strong { font-size: 0.7rem }
  .bench { grid-template-columns: minmax(0, 1fr) minmax(0, 2fr); gap: 0.75rem }
}
