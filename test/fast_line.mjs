#!/usr/bin/env node
// Draws faster than the page can keep up, so that the browser merges the pointer's moves. A page
// test can't do that, since it waits for each move to be handled.
import assert from "node:assert/strict";
import { open, textsOf, valueOf, withChromium } from "./chromium.mjs";

// Up 510 mm, and sharply back down to the right, in steps of about 10 mm.
const moves = [
  ...Array.from({ length: 51 }, (_, i) => [1200, 1050 - 10 * i]),
  ...Array.from({ length: 25 }, (_, i) => [1208 + 8 * i, 558 + 8 * i]),
];

// Returns what the panel says of the rib.
async function draw({ isHurried }) {
  const tab = await open({ lines: [], width: 550 });
  const box = `document.querySelector(".board").getBoundingClientRect().toJSON()`;
  const board = await valueOf(tab, box);
  const mouse = (type, [x, y]) =>
    tab("Input.dispatchMouseEvent", {
      type,
      x: board.x + (x * board.width) / 2400,
      y: board.y + (y * board.width) / 2400,
      button: "left",
    });

  await mouse("mousePressed", [1200, 1060]);
  if (isHurried) {
    const busy = valueOf(tab, "for (const end = Date.now() + 1000; Date.now() < end; );");
    await Promise.all([busy, ...moves.map((move) => mouse("mouseMoved", move))]);
  } else {
    for (const move of moves) await mouse("mouseMoved", move);
  }
  await mouse("mouseReleased", moves.at(-1));
  return textsOf(tab, ".make-up, .ribs small");
}

await withChromium(async () => {
  const [slow, fast] = [await draw({ isHurried: false }), await draw({ isHurried: true })];
  assert.equal(slow.length, 2, "there's one rib, with its figure");
  assert.deepEqual(fast, slow, "a hurried line gets the same rib, and the same ± figure");
});
