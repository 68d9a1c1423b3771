// Ways to read the page's drawings back.
import test_tabs { BrowserTab, css }
import ../plane { Point, point }

// The lines of the one path that has this selector. A dot is a line with one point.
pub fn lines_in(tab: BrowserTab, selector: Str) -> List<List<Point>> {
  path = tab.attribute(css(selector), "d") else panic("there's no such path")
  path[1..].replace("h0", "").split('M').list().map(line => line.split('L').list().map(read_point))
}

pub fn read_point(text: Str) -> Point {
  (x, y) = text.cut(' ')
  point(x.to_float() else panic("no x"), y?.to_float() else panic("no y"))
}

pub fn number_in(tab: BrowserTab, selector: Str, attribute: Str) -> F64 {
  tab.attribute(css(selector), attribute)?.to_float() else panic("{selector} has no {attribute}")
}

// The selector of a rib's bars and fasteners. The suitcase and the foil are drawn first.
pub fn lattice(rib: Int) -> Text { ".board > g:nth-of-type({rib + 2})" }

// A rib's fasteners, from its root to its tip.
pub fn fasteners(tab: BrowserTab, rib: Int) -> List<Point> {
  lines_in(tab, "{lattice(rib)} .fasteners").flat_map(dot => dot)
}

// The two ends of each bar in the one path that has this selector.
pub fn bars(tab: BrowserTab, selector: Str) -> List<(Point, Point)> {
  lines_in(tab, selector).map(ends => (ends[0], ends[1]))
}

// The dashed line that each rib is fitted to, as its path.
pub fn dashed_paths(tab: BrowserTab) -> List<Text> {
  List.filled_by(
    tab.count(css(".sketch")),
    i => tab.attribute(css("path:nth-child({i + 1} of .sketch)"), "d") else panic("no path"),
  )
}

// How far each rib is pulled, in percent.
pub fn pulls(tab: BrowserTab) -> List<F64> {
  List.filled_by(
    tab.count(css(".handle")),
    i => number_in(tab, "g:nth-child({i + 1} of .handle)", "aria-valuenow"),
  )
}
