import test_tabs { css }
import ./helpers/lines { Places, from_mark }
import ./helpers/page { open_drawn }
import ./helpers/plan { foil_after, holes_on, rectangles, rows_on, the_map }
import ./helpers/reading { dashed_paths }
import ./new_stroke
import ./plane { Point, direction, point }
import ./sketches { Sketch }
import ./stroke { Strokes }

// Draws lines from root to tip, and returns their places in `lines`, from the first rib to the
// last. Each `shuffle` up to the factorial of their count gives another order of drawing. A line is
// left out if it's turned round, or leaves the board.
fn numbered(lines: [List<Point>], shuffle: u32, among: Strokes = []) -> List<Int> {
  var strokes: Strokes = copy among, found = List.filled(among.size, -1)
  var waiting = in_order(lines.size), choices = Int(shuffle)
  for left in reverse 1..=lines.size {
    index = waiting.remove(choices % left)
    choices /= left
    line = lines[index]
    var next: Strokes = copy strokes
    place = new_stroke.add(edit next, line) catch _ { continue }
    if next[place].root().point().distance_to(line[0]) > 1.0 { continue }
    if next[place].tip().point().distance_to(line[line.size - 1]) > 1.0 { continue }
    strokes = next
    found.insert(place, index)
  }

  found.filter(index => index >= 0)
}

fn in_order(count: Size) -> List<Int> { List.filled_by(count, i => i) }

fn ray(root: Point, degrees_from_down: F64, length: F64) -> List<Point> {
  [root, root + direction((degrees_from_down + 90.0).to_radians()) * length]
}

// Each rib's step round the fan, in order and with no repeats, with whatever else was drawn for it.
fn by_step<T: Copy>(ribs: [(u16, T)], steps: Int) -> List<(F64, T)> {
  distinct = Map.of(ribs, ((step, rest)) => (Int(step) % steps, rest))
  distinct.keys().sorted().map(step => (F64(step), distinct[step]))
}

// With this on the board, a line from the spot has its root there, whichever way it heads.
fn first_rib(spot: Point) -> Stroke { Stroke(ray(spot, 180.0, 200.0)) }

test "a fan goes clockwise from straight down, whatever its lengths and the order of drawing" (
  place: (i8, i8),
  ribs: [(u16, u8); 8],
  shuffle: u32,
) {
  spot = point(1200.0 + 4.0 * F64(place.0), 800.0 + F64(place.1))
  lines = by_step(ribs, 360).map(((angle, length)) => ray(spot, angle, 160.0 + 2.0 * F64(length)))
  expect numbered(lines, shuffle, among: [first_rib(spot)]) == in_order(lines.size)
}

test "a fan goes clockwise if its roots miss their spot by up to 49 mm, and its ribs are 12° apart" (
  ribs: [(u16, (u8, i8, i8)); 8],
  shuffle: u32,
) {
  spot = point(1200.0, 800.0)
  lines = by_step(ribs, 30).map(((step, (length, x, y))) => {
    ray(spot + point(F64(x), F64(y)) * 0.27, 12.0 * step + 1.0, 160.0 + 2.0 * F64(length))
  })

  expect numbered(lines, shuffle, among: [first_rib(spot)]) == in_order(lines.size)
}

// The others may be removed, and what's left is then a plain fan.
test "a fan's ribs keep their order among any others" (
  ribs: [(u16, u8); 4],
  others: [[(u8, u8); 2]; 4],
  shuffle: u32,
) {
  spot = point(1200.0, 800.0)
  fan = by_step(ribs, 360).map(((angle, length)) => ray(spot, angle, 160.0 + 2.0 * F64(length)))
  strays = others
    .map(ends => ends.map(((x, y)) => point(9.0 * F64(x), 6.0 * F64(y))))
    .filter(ends => ends.all(end => end.distance_to(spot) > 101.0))
  expect numbered(fan + strays, shuffle, among: [first_rib(spot)])
    .filter(index => index < fan.size)
    .is_sorted()
}

// They're either exactly parallel and as little as 1 cm apart, or 15 cm apart and up to 3° out.
test "parallel ribs go from left to right, whatever their lengths and the order of drawing" (
  place: (i8, i8),
  ribs: [(u16, (u8, i8, i8)); 9],
  shuffle: u32,
) {
  (angle, (spacing, wobble)) = (F64(each(0..8) * 45), each((10.0, 0.0), (150.0, 3.0 / 128.0)))
  along = direction((angle + 90.0).to_radians())
  middle = point(1200.0 + 8.0 * F64(place.0), 800.0 + 4.0 * F64(place.1))
  lines = by_step(ribs, 12).map(((step, (length, start, turn))) => {
    root = middle + point(2.0 * F64(start), spacing * (step - 6.0)).turned(along)
    ray(root, angle + wobble * F64(turn), 160.0 + 2.0 * F64(length))
  })

  expect numbered(lines, shuffle).is_sorted()
}

// Each has its lines in their right order.
const sails: List<List<Places>> = [
  [[(0, 900), (0, 1500)], [(0, 900), (520, 1200)], [(0, 900), (520, 600)]],
  [[(0, 500), (0, 1400)], [(0, 500), (700, 1200)], [(0, 500), (400, 560)]],
  [[(600, 300), (600, 1500)], [(800, 1000), (800, 1500)], [(1000, 300), (1000, 1500)]],
  [[(-600, 1400), (610, 1400)], [(-610, 1000), (600, 1000)], [(-600, 600), (610, 600)]],
  [
    [(-340, 360), (-920, 140)],
    [(-220, 460), (-1050, 730)],
    [(90, 520), (870, 1370)],
    [(340, 360), (920, 140)],
  ],
  // These hang down, and the last two lean either way by a millimeter.
  [[(1100, 200), (1100, 0)], [(1000, 200), (1001, 0)], [(900, 200), (899, 0)]],
  // These lie along one line.
  [[(0, 400), (0, 700)], [(0, 400), (0, 900)], [(0, 1000), (0, 1400)]],
]

test "sails of uneven fans, rows and ribs in line are numbered alike in any order of drawing" {
  for sail in sails {
    lines = sail.map(ends => ends.map(from_mark))
    for shuffle in 0..24 { expect numbered(lines, u32(shuffle)) == in_order(lines.size) }
  }
}

test "a sketch that's traced in any order keeps its order and its roots" {
  lines = each(Sketch.lily, Sketch.moth, Sketch.comet, Sketch.fern).strokes().map(one => one.line())
  for shuffle in 0..720 { expect numbered(lines, u32(shuffle)) == in_order(lines.size) }
}

// On the page, where the order decides which ribs each piece of foil joins

test "a fan's short outer rib comes last, so that foil joins neighbors" with test_tabs {
  set_time_limit(120s)
  tab = open_drawn([(400, 560), (0, 1400), (700, 1200)].map(tip => [(0, 500), tip]))
  expect tab.texts(css(".make-up")).map(text => text[..7]) == ["7 pairs", "7 pairs", "3 pairs"]
  expect rectangles(tab) == [(656, 813), (541, 614)]
  expect holes_on(tab, foil_after(2)) == [208, 211, 214, 217, 220, 223, 310, 307]
}

test "a short upright stays between two long ones, from whichever end they're drawn"
    with test_tabs {
  set_time_limit(120s)
  lines: List<Places> = [
    [(1000, 300), (1000, 1500)],
    [(600, 300), (600, 1500)],
    [(800, 1000), (800, 1500)],
  ]
  tab = open_drawn(if each(true, false) { lines } else { lines.map(line => line.reversed()) })
  expect rows_on(tab, the_map).has((101, 550, 300)) and rows_on(tab, the_map).has((201, 753, 1000))
  expect rectangles(tab) == [(144, 1243), (144, 1243)]
}

test "level ribs that run to the right are numbered from the top" with test_tabs {
  set_time_limit(120s)
  tab = open_drawn([
    [(-600, 600), (610, 600)],
    [(-610, 1000), (600, 1000)],
    [(-600, 1400), (610, 1400)],
  ])
  expect rows_on(tab, the_map).has((101, -600, 1450))
    and rows_on(tab, the_map).has((201, -610, 1050))
  expect rectangles(tab) == [(1260, 340), (1260, 340)] and tab.count(css(".paper")) == 11
}

test "ribs that are 13° apart go by their sides, and ribs that are 15° apart by their middles"
    with test_tabs {
  set_time_limit(120s)
  (tip, upright_rib) = each(((895, 1400), 1), ((905, 1400), 2))
  both: List<Places> = [[(600, 300), (600, 1100)], [(800, 1000), tip]]
  tab = open_drawn(if each(true, false) { both } else { both.reversed() })
  expect tab.count(css(".lattice")) == 2
  expect dashed_paths(tab)[upright_rib - 1].starts_with("M1800.00 1260.00L")
}
