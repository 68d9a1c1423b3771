// Ways to read the printed sheets back.
import test_tabs { BoundingBox, BrowserTab, css }
import ./reading { number_in }

// A strip as it's printed: its holes' numbers, and how far along it they are.
pub data Printed { numbers: List<Int>, along: List<F64>, is_front: Bool }

pub fn printed_strips(tab: BrowserTab) -> List<Printed> {
  var found = List<Printed>()
  for sheet in 1..=tab.count(css(".paper")) {
    for place in 1..=tab.count(css(".paper:nth-child({sheet}) .strip")) {
      strip = ".paper:nth-child({sheet}) .sheet > g:nth-of-type({place})"
      found.push(Printed {
        numbers: tab.texts(css("{strip} .hole-number")).filter_map(text => text.to_int()),
        along: List.filled_by(3, i => number_in(tab, "{strip} circle:nth-of-type({i + 1})", "cx")),
        is_front: tab.count(css("{strip} .front")) == 1,
      })
    }
  }

  found
}

// Where each match is on a printed sheet, in millimeters from the sheet's top left corner.
pub fn boxes_on(tab: BrowserTab, sheet: Int, selector: Str) -> List<BoundingBox> {
  paper = ".paper:nth-child({sheet})"
  (origin, scale) = (tab.bounding_box(css("{paper} .sheet")), 25.4 / 96.0)
  tab.bounding_boxes(css("{paper} :is({selector})")).map(box => BoundingBox {
    x: (box.x - origin.x) * scale,
    y: (box.y - origin.y) * scale,
    width: box.width * scale,
    height: box.height * scale,
  })
}

pub fn is_inside(inner: BoundingBox, outer: BoundingBox) -> Bool {
  outer.x <= inner.x
    and inner.x + inner.width <= outer.x + outer.width
    and outer.y <= inner.y
    and inner.y + inner.height <= outer.y + outer.height
}

pub fn expect_apart(boxes: [BoundingBox]) {
  for i, box in boxes {
    expect boxes[..i].filter(earlier => earlier.overlaps(box)) == []
  }
}
