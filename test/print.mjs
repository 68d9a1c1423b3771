#!/usr/bin/env node
// Prints the built page to PDF, and measures what's on each page. A page test can't see this,
// since its browser doesn't split a page into sheets of paper.
import assert from "node:assert/strict";
import { inflateSync } from "node:zlib";
import { open, setTheme, textsOf, withChromium } from "./chromium.mjs";

// A2 has room for two sheets, so only the page break keeps them apart.
const papers = { A4: [297, 210], Letter: [279.4, 215.9], A2: [594, 420] };
const margin = 10;

const upright = (right, from, to) => [[right, from], [right, to]];
const mirrored = (wing) => [...wing, ...wing.toReversed()];

// Each page of strips is given as their number, and their length with 5 mm beyond each end hole.
// Each page of stays is given as the distance between the holes of each, and each of foil as its
// rectangle.
//
// With no lines saved, the page starts with the moth.
const moth = {
  width: 550,
  pages: mirrored([[[22, 87]], [[28, 88], [2, 88]], [[28, 89], [12, 89]]]).flat(),
  stays: [mirrored([46.2, 46.2, 46.8, 46.8, 47.4, 47.4])],
  foil: [[844, 640], [986, 912], [1777, 912], [986, 912], [844, 640]],
};
const drawings = [
  { lines: [upright(-700, 160, 960)], width: 550, pages: [[10, 210]], stays: [[120, 120]], foil: [] },
  {
    lines: [[[-1000, 960], [536, 960]]],
    width: 550,
    pages: [[14, 250], [2, 250]],
    stays: [[144, 144]],
    foil: [],
  },
  {
    lines: [upright(-700, 160, 1440), upright(700, 160, 1440)],
    width: 100,
    pages: [[56, 60], [8, 60], [56, 60], [8, 60]],
    stays: [[30, 30, 30, 30]],
    foil: [[1410, 1320]],
  },
  {
    lines: Array.from({ length: 9 }, (_, i) => upright(250 * i - 1000, 160, 1440)),
    width: 540,
    pages: Array(9).fill([[56, 60], [8, 60]]).flat(),
    stays: [Array(14).fill(30), Array(4).fill(30)],
    foil: Array(8).fill([260, 1320]),
  },
  {
    lines: [-480, 480].map((right) => [[0, 500], [right, 1140]]),
    width: 550,
    pages: [[10, 210], [10, 210]],
    stays: [[120, 120, 120, 120]],
    foil: [[904, 552]],
  },
  moth,
  { ...moth, hasHighContrast: true },
];

// Returns the drawing commands of each page of a PDF that Chromium wrote.
function pagesOf(pdf) {
  const text = pdf.toString("latin1");
  return [...text.matchAll(/\/Type \/Page\n.*?\/Contents (\d+) 0 R/gs)].map(([, object]) => {
    const header = text.indexOf(`\n${object} 0 obj`);
    const start = text.indexOf("stream\n", header) + "stream\n".length;
    const stream = pdf.subarray(start, text.indexOf("endstream", start));
    const isPacked = text.slice(header, start).includes("/FlateDecode");
    return (isPacked ? inflateSync(stream) : stream).toString("latin1");
  });
}

// Returns the box round each line that's stroked, in millimeters from the paper's corner.
function strokedBoxes(commands) {
  const boxes = [], earlier = [], millimeter = 25.4 / 72;
  let matrix = [millimeter, 0, 0, millimeter, 0, 0], points = [];
  const place = (x, y) => [0, 1].map((i) => matrix[i] * x + matrix[i + 2] * y + matrix[i + 4]);
  for (const line of commands.split("\n")) {
    const words = line.trim().split(" "), operator = words.pop(), numbers = words.map(Number);
    if (operator === "q") earlier.push(matrix);
    if (operator === "Q") matrix = earlier.pop();
    if (operator === "cm") {
      const [a, b, c, d, e, f] = numbers;
      const turn = (x, y) => [0, 1].map((i) => matrix[i] * x + matrix[i + 2] * y);
      matrix = [...turn(a, b), ...turn(c, d), ...place(e, f)];
    }
    if (["m", "l", "c"].includes(operator)) points.push(place(...numbers.slice(-2)));
    if (operator === "S") {
      const [xs, ys] = [0, 1].map((i) => points.map((point) => point[i]));
      const [x, y] = [Math.min(...xs), Math.min(...ys)];
      boxes.push({ x, y, width: Math.max(...xs) - x, height: Math.max(...ys) - y });
    }
    if (["S", "f", "f*", "n"].includes(operator)) points = [];
  }
  return boxes;
}

const isNear = (a, b) => Math.abs(a - b) < 0.05;

const sized = (boxes, width, height) =>
  boxes.filter((box) => isNear(box.width, width) && isNear(box.height, height));

function checkStrips(boxes, [count, length]) {
  assert.equal(sized(boxes, length, 10).length, count, "every strip is at its true size");
  assert.equal(sized(boxes, 3, 3).length, 6 * count, "each has three holes: circles and crosses");
  assert.equal(boxes.length, 1 + 7 * count, "nothing else is drawn");
}

// After the ruler, each stay is its outline, and then a circle and a cross for each hole.
function checkStays(boxes, spans) {
  assert.equal(boxes.length, 1 + 5 * spans.length, "there are just these stays");
  spans.forEach((span, index) => {
    const [outline, , first, , second] = boxes.slice(1 + 5 * index);
    assert.equal(sized([outline], span + 10, 10).length, 1, "the stay is at its true size");
    assert.ok(isNear(second.x - first.x, span), `its holes are ${span} mm apart`);
  });
}

function checkMap(boxes, scale, width) {
  assert.equal(sized(boxes, width / scale, 350 / scale).length, 1, "the suitcase is to scale");
}

function checkFoil(boxes, scale, [width, height]) {
  assert.equal(sized(boxes, width / scale, height / scale).length, 1, "the rectangle is to scale");
}

function checkPage(boxes, [paperWidth, paperHeight]) {
  assert.equal(sized(boxes, 100, 3).length, 1, "there's one ruler, 100 mm long");
  for (const { x, y, width, height } of boxes) {
    assert.ok(margin <= x && x + width <= paperWidth - margin, "it's inside the side margins");
    assert.ok(margin <= y && y + height <= paperHeight - margin, "it's inside the others");
  }
}

await withChromium(async () => {
  for (const drawing of drawings) {
    const tab = await open(drawing);
    if (drawing.hasHighContrast) await setTheme(tab, "active", "dark");
    const scales = (await textsOf(tab, ".caption")).map((text) => text.match(/scale 1:(\d+)/)?.[1]);
    const [totals] = await textsOf(tab, ".totals");
    for (const [name, paper] of Object.entries(papers)) {
      console.log(`${name}: ${totals}`);

      // The paper is fed upright, and it's the page that has to ask for it sideways.
      const [paperHeight, paperWidth] = paper.map((side) => side / 25.4);
      const settings = { paperWidth, paperHeight, preferCSSPageSize: true };
      const { data } = await tab("Page.printToPDF", settings);
      const pages = pagesOf(Buffer.from(data, "base64"));
      const checks = [
        ...drawing.pages.map((strips) => (boxes) => checkStrips(boxes, strips)),
        ...drawing.stays.map((spans) => (boxes) => checkStays(boxes, spans)),
        (boxes, sheet) => checkMap(boxes, scales[sheet], drawing.width),
        ...drawing.foil.map((size) => (boxes, sheet) => checkFoil(boxes, scales[sheet], size)),
        (boxes) => assert.equal(boxes.length, 1, "the steps have only the ruler and words"),
      ];
      assert.equal(pages.length, checks.length, "each sheet has a page, and none is blank");
      assert.ok(totals.endsWith(` ${pages.length} sheets`), "the totals count every page");
      pages.map(strokedBoxes).forEach((boxes, index) => {
        checkPage(boxes, paper);
        checks[index](boxes, index);
      });
    }
  }
});
