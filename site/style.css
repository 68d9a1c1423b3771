@import "stet/look";

@palette { color: #f0b848; gray: cool }

:root {
  --font-heading: "Iowan Old Style", "Palatino Linotype", Palatino, Georgia, serif;
  --night: #0a0e20;
  --gold: #f6cd73;
  --alarm: #ff6f61;
  --pencil: #8fe3ff;
}

/* The studio fills the first screen. */

.studio {
  display: grid;
  grid-template: "header stage" auto "panel stage" 1fr / 22rem minmax(0, 1fr);
  min-height: 100dvh;
  background: #11162c;
  color: #eceffa;
}
.studio > header { grid-area: header; padding: 1.5rem 1.5rem 0.5rem; }
.studio > header p { margin-top: 0.5rem; color: var(--muted-foreground); }
h1 { font-size: 1.7rem; font-weight: 500; color: var(--gold); }

.stage {
  grid-area: stage;
  position: sticky;
  top: 0;
  display: flex;
  flex-direction: column;
  justify-content: space-between;
  align-self: start;
  min-height: 100dvh;
  overflow: hidden;
  background:
    radial-gradient(circle at 100% 0, #fff3d0 0, #ffcf7a66 3%, #ff9d4d1c 16%, transparent 45%) 0 0 / 100% 100%,
    radial-gradient(ellipse at 50% 115%, #22356b, transparent 65%),
    var(--night);
}
.toolbar { display: flex; flex-wrap: wrap; align-items: center; gap: 0.4rem; padding: 0.75rem 5rem 0 1.25rem; }

/* On the board, a pixel is a millimeter of the model. */

.board {
  width: min(100%, max(30rem, (100dvh - 9.5rem) * 1.5));
  margin-inline: auto;
  overflow: visible;
  cursor: crosshair;
  touch-action: none;
  user-select: none;
}
.stars, .sketch, .ink, .lattice { fill: none; stroke-linecap: round; stroke-linejoin: round; }
.stars { stroke: #dfe8ff; stroke-width: 4.5; }
.stars.faint { stroke-width: 3; stroke-opacity: 0.45; }
.sketch { stroke: var(--pencil); stroke-width: 4; stroke-dasharray: 14 14; stroke-opacity: 0.55; }
.ink { stroke: var(--pencil); stroke-width: 9; }
.invitation { fill: #aab6dd; font: italic 76px var(--font-heading); text-anchor: middle; }

.suitcase .shell { fill: #8b4f2a; stroke: #4d2812; stroke-width: 4; }
.suitcase .stitches { fill: none; stroke: #e6c08c; stroke-width: 2; stroke-dasharray: 9 7; }
.suitcase .straps { stroke: #d9ab4f; stroke-width: 30; }
.suitcase .grip { fill: none; stroke: #6d3b1d; stroke-width: 16; }
.suitcase .lining { fill: #2c1420; }
.suitcase.too-small .shell { stroke: var(--alarm); stroke-width: 10; }

.lattice .outline { stroke: #1d1508; stroke-width: 13; }
.lattice .bars { stroke-width: 8.5; }
.lattice .back { stroke: #b3a68e; }
.lattice .front { stroke: #fffaf0; }
.lattice .fasteners { stroke: #8a5a00; stroke-width: 6; }

@media screen and (max-width: 56rem) {
  .studio { grid-template: "header" "stage" "panel" 1fr / minmax(0, 1fr); }
  .studio > header { padding: 1rem; }
  .stage { position: static; min-height: 0; background: var(--night); }
  .toolbar { gap: 0.2rem; padding: 0.5rem; }
}
