/* The drawings. */

/* The wheel and the road, which are drawn in several places */

.slice, .slab path { fill: var(--side); stroke: var(--ink); stroke-linejoin: round }
.slice { stroke-width: 1 }
.slab path { stroke-width: 2 }
.rim { fill: none; stroke: var(--ink); stroke-width: 3; stroke-linejoin: round }

.numeral {
  fill: var(--ink);
  font-size: 17px;
  font-weight: 700;
  text-anchor: middle;
  dominant-baseline: central;
}

/* A number takes a margin of its slice's color with it, as it crosses the trace or the handle. */
.wheel-numbers .numeral { stroke: var(--side); stroke-width: 6; stroke-linejoin: round; paint-order: stroke }

.chalk .outline { fill: #fff5; stroke: #fff; stroke-width: 3; stroke-dasharray: 8 6 }
.wet ~ .chalk .outline { fill: none }
.flag { fill: var(--side); stroke: var(--ink); stroke-width: 2.5; stroke-linejoin: round }
.level { stroke: var(--line, var(--ink)); stroke-width: 1.5; stroke-dasharray: 3 8; opacity: 0.55 }
.trace { fill: none; stroke: var(--line, #2458c9); stroke-width: 3; stroke-linecap: round }
.trace-edge { fill: none; stroke: var(--line-edge, #fff); stroke-width: 5.5 }
.trace-error { fill: var(--gold) }
.trace-error.spilled { fill: #f0381a }
.traces .trace-error { fill-opacity: 0.7 }

/* The countryside, at four times of day */

.sky-morning {
  --sky: #9fd5e6, #fdeccb 75%;
  --sun: #fff3bd;
  --far: #bcd9c8;
  --near: #9cc79b;
  --tree: #72ab82;
  --grass: #6fa560;
  --gravel: #dcc7a0;
}

.sky-noon {
  --sky: #6fc0ee, #dcf3fb 75%;
  --sun: #fffbe0;
  --far: #a9d3dc;
  --near: #a9d18a;
  --tree: #6cab6b;
  --grass: #69a84f;
  --gravel: #e3d0a8;
}

.sky-evening {
  --sky: #c9a5d6, #f9b49b 45%, #ffe0a3 75%;
  --sun: #fff0c2;
  --cloud: #ffe3d6;
  --far: #d9a3a6;
  --near: #b58f9b;
  --tree: #8d6d88;
  --grass: #7c8250;
  --gravel: #d9b58f;
}

.sky-night {
  --sky: #171f4a, #46508f 75%;
  --sun: #f6f1d8;
  --cloud: #59619f;
  --far: #394480;
  --near: #3f5585;
  --tree: #2b3c69;
  --grass: #35595a;
  --gravel: #85809a;
  --wall: #6670a3;
  --window: #ffd968;
  --stars: 0.85;
  --line: #fff8ea;
  --line-edge: #171f4a;
}

.stage { background: linear-gradient(var(--sky)) }
.sun { fill: var(--sun); transform: translate(470px, -290px) }
.sky-evening .sun { transform: translate(500px, -215px) }
.sun .halo { opacity: 0.25 }
.stars { stroke: #fff; stroke-width: 2.5; stroke-linecap: round; opacity: var(--stars, 0) }
.cloud { fill: var(--cloud, #fff); opacity: 0.8 }
.far-hills { fill: var(--far) }
.near-hills { fill: var(--near) }
.tree, .cottage .roof { fill: var(--tree) }
.cottage .wall { fill: var(--wall, #fbf0dc) }
.cottage .window { fill: var(--window, var(--tree)) }
.verge { fill: var(--grass) }
.gravel { fill: var(--gravel) }
.pebble { fill: #0002 }
.tuft { fill: none; stroke: #0003; stroke-width: 2; stroke-linecap: round }

/* The cart, the cook and the paver */

.coat, .hair, .whites, .skin, .scarf, .trousers, .paint, .pane, .steel, .lamp, .hub, .tray, .lip, .bowl-edge {
  stroke: var(--ink);
  stroke-width: 2.5;
  stroke-linejoin: round;
}

.frame, .frame-edge, .sleeve, .sleeve-edge, .hose, .hose-edge, .steam, .shine, .spokes {
  fill: none;
  stroke: var(--ink);
  stroke-linecap: round;
  stroke-linejoin: round;
}

.whites, .lip, .hub { fill: #fffdf7 }
.skin { fill: #e9b18a }
.coat { fill: #8d6bc9 }
.hair { fill: #e4e1e6 }
.cheek { fill: #e58a73 }
.dark { fill: var(--ink) }
.scarf, .tray { fill: #d6452a }
.trousers { fill: #48668f }
.sleeve-edge { stroke-width: 17 }
.sleeve { stroke: #fffdf7; stroke-width: 12 }
.frame-edge { stroke-width: 10 }
.frame { stroke: #d6452a; stroke-width: 5 }
.glass { fill: #fff9 }
.bowl-edge { fill: none }
.froth { fill: #fff5 }
.shine { stroke: #fffa; stroke-width: 4 }
.steam { stroke: #fff; stroke-width: 5; opacity: 0; animation: steam 2.7s linear infinite }
.paint { fill: var(--gold) }
.pane { fill: #d5f0f7 }
.steel { fill: #a9adb5 }
.lamp { fill: #fffbe0 }
.stripes { stroke: var(--ink); stroke-width: 7 }
.bands { stroke: #ef7b33; stroke-width: 13 }
.spokes { stroke-width: 2.5 }
.track { fill: #544641; stroke: var(--ink); stroke-width: 5; stroke-dasharray: 9 4 }
.hose-edge { stroke-width: 11; stroke-linecap: butt }
.hose { stroke: #a9adb5; stroke-width: 6; stroke-linecap: butt }
/* The road's end moves a little with each error, so she's eased to her new place. */
.diner.settling { transition: translate 0.8s }
.leaving { translate: 1600px; transition: translate 3s cubic-bezier(0.4, 0, 1, 1) }
.later-leg { animation: fade-in 0.5s }
.smoke { fill: #fff; opacity: 0 }
.pouring .hose { stroke: var(--side); stroke-dasharray: 12 6; animation: pump 0.2s linear infinite }
.pouring .smoke { animation: steam 0.6s linear infinite }
.pouring .body { animation: rumble 0.09s alternate infinite }
.scene .puff-1 { animation-delay: -1s }
.scene .puff-2 { animation-delay: -2s }

.drop { stroke: #0004; stroke-width: 1.5 }
.puddle { animation: spread 0.6s 0.8s ease-out backwards }

@keyframes spread { from { scale: 0 } }

/* The callout */

.callout { transform-origin: 316px -192px; animation: pop 0.18s ease-out }
.callout path { fill: var(--cream); stroke: var(--ink); stroke-width: 2.5; stroke-linejoin: round }
.callout text { fill: var(--ink); font-size: 20px; text-anchor: middle }
.callout .callout-title { fill: var(--tone, var(--ink)); font: 700 30px var(--font-heading) }
.callout.good { --tone: var(--good) }
.callout.bad { --tone: var(--bad) }

@keyframes pop { from { scale: 0.8; opacity: 0 } }

@keyframes steam {
  30% { opacity: 0.8 }
  to { translate: 0 -26px }
}

@keyframes fade-in { from { opacity: 0 } }
@keyframes pump { to { stroke-dashoffset: 18 } }
@keyframes rumble { to { translate: 0 -1.5px } }

@media (prefers-reduced-motion: reduce) {
  .stage .scene * { animation: none; transition: none }
}
