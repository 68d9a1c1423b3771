// The things that are drawn on the board. None of them takes any input.
import random
import ./board_area { board_height, board_width, mark }
import ./foil
import ./packing { Suitcase }
import ./paths
import ./plane { Point, point }
import ./pose { Crossing }

fn stars(seed: u8, count: Size) -> List<Point> {
  var chance = random.new(seed)
  List.filled_by(
    count,
    _ => point(chance.float() * F64(board_width), chance.float() * F64(board_height)),
  )
}

pub view Sky() {
  <path class="stars faint" d={paths.dots(stars(1, 220))}/>
  <path class="stars" d={paths.dots(stars(2, 50))}/>
}

pub view OpenSuitcase(suitcase: Suitcase, is_too_small: Bool) {
  (width, depth) = (F64(suitcase.width), F64(suitcase.depth))

  <g
    class="suitcase"
    class.too-small={is_too_small}
    transform="translate({mark.x - width / 2.0} {mark.y - depth})"
  >
    <path class="grip" d="M{width + 20.0} {depth / 2.0 - 45.0}h14q18 0 18 18v54q0 18 -18 18h-14"/>
    <rect class="shell" x="-22" y="-22" width={width + 44.0} height={depth + 44.0} rx="26"/>
    <rect class="stitches" x="-11" y="-11" width={width + 22.0} height={depth + 22.0} rx="16"/>
    <path class="straps" d="M{width * 0.2} -25v{depth + 50.0}M{width * 0.8} -25v{depth + 50.0}"/>
    <rect class="lining" width={width} height={depth}/>
  </g>
}

pub view Lattice(placed: [Crossing]) {
  live back = paths.back_bars(placed)
  live front = paths.front_bars(placed)

  <g class="lattice">
    <path class="outline" d={@back}/>
    <path class="back bars" d={@back}/>
    <path class="outline" d={@front}/>
    <path class="front bars" d={@front}/>
    <path class="fasteners" d={paths.dots(pose.joints(placed))}/>
  </g>
}

pub view Foil(ribs: [List<Crossing>]) {
  <g class="foil">
    for shade, triangles in foil.facets(ribs) key shade {
      light = F64(shade) / F64(foil.shades)
      <path
        style.color="hsl({24.0 + 26.0 * light} {72.0 + 26.0 * light}% {27.0 + 58.0 * light}%)"
        d={triangles.map(corners => paths.line(corners) + "Z").join("")}
      />
    }
  </g>

  // Cords tie each rib's root to the suitcase.
  <path
    class="cords"
    d={ribs.map(placed => paths.line([mark - point(0.0, 50.0), placed[0].near.middle()])).join("")}
  />
}
