@import "stet/look";

@palette { color: #f0b848; gray: cool }

:root {
  --font-heading: "Iowan Old Style", "Palatino Linotype", Palatino, Georgia, serif;
  --night: #0a0e20;
  --gold: #f6cd73;
  --alarm: #ff6f61;
  --pencil: #8fe3ff;
}

/* The studio fills the first screen. */

.studio {
  display: grid;
  grid-template: "header stage" auto "panel stage" 1fr / 22rem minmax(0, 1fr);
  min-height: 100dvh;
  background: #11162c;
  color: #eceffa;
}
.studio > header { grid-area: header; padding: 1.5rem 1.5rem 0.5rem; }
.studio > header p { margin-top: 0.5rem; color: var(--muted-foreground); }
h1 { font-size: 1.7rem; font-weight: 500; color: var(--gold); }

.stage {
  grid-area: stage;
  position: sticky;
  top: 0;
  display: flex;
  flex-direction: column;
  justify-content: space-between;
  align-self: start;
  min-height: 100dvh;
  overflow: hidden;
  background:
    radial-gradient(circle at 100% 0, #fff3d0 0, #ffcf7a66 3%, #ff9d4d1c 16%, transparent 45%) 0 0 / 100% 100%,
    radial-gradient(ellipse at 50% 115%, #22356b, transparent 65%),
    var(--night);
}
.toolbar { display: flex; flex-wrap: wrap; align-items: center; gap: 0.4rem; padding: 0.75rem 5rem 0 1.25rem; }

.panel { grid-area: panel; display: grid; align-content: start; gap: 1.25rem; padding: 0.75rem 1.5rem 1.5rem; }
.panel section { display: grid; gap: 0.6rem; }
.panel h2 { font-size: 1.2rem; font-weight: 500; }
.luggage { display: grid; grid-template-columns: 1fr 1fr; gap: 0.4rem; }
.luggage button { flex-direction: column; gap: 0; height: auto; padding: 0.45rem; background: #1d2444; }
.luggage button[aria-pressed="true"] { box-shadow: inset 0 0 0 2px var(--gold); color: var(--gold); }
.side-length { display: grid; grid-template-columns: 3rem 1fr 3rem; align-items: center; gap: 0.5rem; }
.verdict { color: #93e6b4; }
.verdict.too-small { color: #ff9d93; }
.ribs { margin: 0; padding: 0; outline: none; }
.ribs li { display: grid; grid-template-columns: 1.5rem 1fr auto auto; align-items: center; gap: 0.6rem; margin: 0; }
.ribs b { border: 1.5px solid var(--pencil); border-radius: 50%; font-size: 0.8rem; line-height: 1.3rem; text-align: center; }
.ribs .strays { color: var(--gold); }

/* On the board, a pixel is a millimeter of the model. */

.board {
  width: min(100%, max(30rem, (100dvh - 9.5rem) * 1.5));
  margin-inline: auto;
  overflow: visible;
  cursor: crosshair;
  touch-action: none;
  user-select: none;
}
.stars, .sketch, .ink, .pins, .lattice { fill: none; stroke-linecap: round; stroke-linejoin: round; }
.stars { stroke: #dfe8ff; stroke-width: 4.5; }
.stars.faint { stroke-width: 3; stroke-opacity: 0.45; }
.sketch { stroke: var(--pencil); stroke-width: 4; stroke-dasharray: 14 14; stroke-opacity: 0.55; }
.ink { stroke: var(--pencil); stroke-width: 9; }
.pins { stroke: var(--pencil); stroke-width: 26; }
.pen { opacity: 0; outline: none; pointer-events: none; }
.pen:focus { opacity: 1; }
.pen path { stroke: #fff; stroke-width: 8; filter: drop-shadow(0 0 6px var(--night)); }
.pen text { fill: #fff; stroke: var(--night); stroke-width: 12; paint-order: stroke; font-size: 42px; text-anchor: middle; }
.invitation { fill: #aab6dd; font: italic 76px var(--font-heading); text-anchor: middle; }

.suitcase .shell { fill: #8b4f2a; stroke: #4d2812; stroke-width: 4; }
.suitcase .stitches { fill: none; stroke: #e6c08c; stroke-width: 2; stroke-dasharray: 9 7; }
.suitcase .straps { stroke: #d9ab4f; stroke-width: 30; }
.suitcase .grip { fill: none; stroke: #6d3b1d; stroke-width: 16; }
.suitcase .lining { fill: #2c1420; }
.suitcase.too-small .shell { stroke: var(--alarm); stroke-width: 10; }

.foil path { fill: currentColor; stroke: currentColor; stroke-width: 1.5; stroke-linejoin: bevel; }
.cords { stroke: #e9dcc0; stroke-width: 2; stroke-opacity: 0.6; }

.lattice .outline { stroke: #1d1508; stroke-width: 13; }
.lattice .bars { stroke-width: 8.5; }
.lattice .back { stroke: #b3a68e; }
.lattice .front { stroke: #fffaf0; }
.lattice .fasteners { stroke: #8a5a00; stroke-width: 6; }

.track { fill: none; stroke: #fff; stroke-width: 6; stroke-dasharray: 0 18; stroke-linecap: round; }
.handle { cursor: grab; outline: none; }
.handle .reach { fill: transparent; }
.handle .knob { fill: var(--night); stroke: var(--pencil); stroke-width: 7; }
.handle text { fill: #fff; font-size: 34px; font-weight: 600; text-anchor: middle; }
.handle:is(:hover, :focus-visible) .reach { fill: #8fe3ff66; }
.board:has(.track) { cursor: grabbing; }

.stop { pointer-events: none; }
.stop circle { fill: none; stroke: var(--alarm); stroke-width: 5; }
.stop text { display: none; fill: #fff; stroke: #a3190c; stroke-width: 12; paint-order: stroke; font-size: 38px; }
.stop.stretched circle { stroke: #ff2d1a; stroke-width: 12; }
.stop.stretched text { display: block; }

/* A rib that's pulled past its shape can swing off the board, and has to pass under the controls. */
.toolbar, .pull-bar { z-index: 1; }

.pull-bar {
  display: grid;
  grid-template-columns: 8.5rem 1fr 3rem;
  align-items: center;
  gap: 0.25rem 1rem;
  width: min(100%, 46rem);
  margin-inline: auto;
  padding: 0.5rem 1.25rem;
  border-radius: 1rem 1rem 0 0;
  background: #0a0e20e6;
}
.pull-bar .stops { grid-column: 1 / -1; min-height: 2lh; color: #b9c3e6; font-size: 0.85rem; text-align: center; }

/* The workshop is below the studio, and its sheets are all that's printed. */

.workshop { padding: 3rem max(1rem, 50vw - 38rem); background: #ecdfc8; color: #2e2416; }
.workshop header { display: flex; flex-wrap: wrap; align-items: center; justify-content: space-between; gap: 1rem; }
.workshop header button { background: #2e2416; color: #fff; }
.workshop h2 { font-size: 2rem; font-weight: 500; }
.workshop .totals { color: #5b4a30; }
.workshop ol { display: grid; grid-template-columns: repeat(auto-fit, minmax(14rem, 1fr)); gap: 0.75rem 2.5rem; margin-block: 1.75rem; }
.workshop li { margin: 0; }
.no-foil { margin-bottom: 1rem; font-weight: 600; }
.sheets { display: grid; grid-template-columns: repeat(auto-fit, minmax(min(100%, 30rem), 1fr)); gap: 1.5rem; }
.paper { padding: 4%; background: #fff; box-shadow: 0 2px 10px #4a351533; }

.sheet { display: block; fill: #000; font-size: 3.1px; }
.sheet .title { font-size: 5px; font-weight: 600; }
.sheet :is(path, circle, rect) { fill: none; stroke: #000; stroke-width: 0.2; }
.sheet .back rect { fill: #e4e4e4; }
.sheet .ruler-label, :is(.strip, .stay) text { text-anchor: middle; }
.sheet .hole-number { font-weight: 600; }
.sheet .name { fill: #555; font-size: 2.3px; }
.stay .reminder { font-size: 2.3px; }

.figure :is(.bars, .dots) { stroke-linecap: round; }
.figure .bars { stroke-width: 0.3; }
.figure .dots { stroke-width: 1.1; }
.figure .case { stroke-width: 0.6; }
.figure .piece { fill: #0000001a; }
.figure .leader { stroke-dasharray: 0.6 0.5; }
.figure .label { font-weight: 600; text-anchor: middle; }
.hole-table text { font-variant-numeric: tabular-nums; text-anchor: end; }
.hole-table .entry text:first-child { font-weight: 600; }
.hole-table path { stroke: #888; }
.step { font-size: 4px; }
.step tspan { font-weight: 600; }

/* A high-contrast theme leaves an SVG's ink as it is, so it has to leave what's behind it too. */
@media screen and (forced-colors: active) {
  .paper, .board { forced-color-adjust: none; }
  .board { background: var(--night); }
}

@page { size: landscape; margin: 10mm; }

@media print {
  .studio, .workshop > :not(.sheets) { display: none; }
  main, .workshop, .sheets, .paper { display: block; margin: 0; padding: 0; background: none; box-shadow: none; }
  .paper { break-inside: avoid; }
  .paper + .paper { break-before: page; }
  .sheet { max-width: none; }
}

@media screen {
  .sheet { width: 100%; }

  /* Without this, every sheet is painted again on each frame of a pull. */
  .workshop { contain: content; }
}

@media screen and (max-width: 56rem) {
  .studio { grid-template: "header" "stage" "panel" 1fr / minmax(0, 1fr); }
  .studio > header { padding: 1rem; }
  .stage { position: static; min-height: 0; background: var(--night); }
  .toolbar { gap: 0.2rem; padding: 0.5rem; }
}
