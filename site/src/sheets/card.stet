// A strip or a stay, as it's cut from cardboard. A unit here is a millimeter.
import ../chain { millimeters, strip_width }

const rim = millimeters(strip_width) / 2.0

// A rounded outline for end holes that are `span` apart. Its holes and words are placed from the
// first hole.
pub view Card(span: F64, children: view(), ...g) {
  <g ... transform="translate({rim} {rim})">
    <rect x={-rim} y={-rim} width={span + 2.0 * rim} height={2.0 * rim} rx={rim}/>
    children()
  </g>
}

// The number goes to the right if `side` is 1, and to the left if it's -1.
pub view Punch(x: F64, number: Int, side: F64) {
  <circle cx={x} r="1.5"/>
  <path d="M{x} -1.5v3m-1.5 -1.5h3"/>
  <text class="hole-number" x={x + side * 5.2} y="1.1">{number}</text>
}
