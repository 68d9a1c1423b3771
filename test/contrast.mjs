#!/usr/bin/env node
// A high-contrast theme replaces the page's backgrounds, but not the colors inside an SVG. A page
// test can't turn one on.
import assert from "node:assert/strict";
import { open, setTheme, valueOf, withChromium } from "./chromium.mjs";

// This runs in the page. It gives each match's ink, and the nearest background that's behind it.
function colorsOf(selector) {
  return [...document.querySelectorAll(selector)].map((mark) => {
    let behind = mark;
    while (getComputedStyle(behind).backgroundColor.startsWith("rgba")) behind = behind.parentElement;
    const { fill, stroke } = getComputedStyle(mark);
    return [mark.tagName === "text" ? fill : stroke, getComputedStyle(behind).backgroundColor];
  });
}

// These two are as WCAG defines them.
function luminance(color) {
  const [red, green, blue] = color.match(/^rgb\((\d+), (\d+), (\d+)\)$/).slice(1).map((level) => {
    const share = level / 255;
    return share <= 0.04045 ? share / 12.92 : ((share + 0.055) / 1.055) ** 2.4;
  });
  return 0.2126 * red + 0.7152 * green + 0.0722 * blue;
}

function contrast(colors) {
  const levels = colors.map((color) => luminance(color) + 0.05);
  return Math.max(...levels) / Math.min(...levels);
}

// Returns how many marks there are.
async function checkLegible(tab, selector, least) {
  const marks = await valueOf(tab, `(${colorsOf})(${JSON.stringify(selector)})`);
  assert.notEqual(marks.length, 0, `the page has ${selector}`);
  for (const colors of marks) {
    assert.ok(contrast(colors) >= least, `${selector} is ${colors.join(" on ")}`);
  }
  return marks.length;
}

await withChromium(async () => {
  const [moth, empty] = [await open({ width: 550 }), await open({ lines: [], width: 550 })];
  for (const forced of ["none", "active"]) {
    for (const scheme of ["light", "dark"]) {
      console.log(`forced colors: ${forced}, scheme: ${scheme}`);
      for (const tab of [moth, empty]) await setTheme(tab, forced, scheme);

      assert.equal(await checkLegible(moth, ".sheet .title", 4.5), 18);
      assert.equal(await checkLegible(moth, ":is(.strip, .stay) rect", 3), 184 + 12);
      assert.equal(await checkLegible(moth, ".hole-number", 4.5), 3 * 184 + 2 * 12);
      await checkLegible(moth, ".sheet text", 4.5);
      await checkLegible(moth, ".sheet :is(path, circle, rect)", 3);

      // These are drawn straight on the sky.
      await checkLegible(moth, ".board > path, .pen path", 3);
      await checkLegible(empty, ".invitation", 4.5);
    }
  }
});
