// How to build the sail, rig it and fold it away. The page shows these steps, and prints them too.
import ./paper { Paper, heading_height }

// A step starts with its verb. On paper, each sentence has a line.
data Step { verb: Text, sentences: List<Text> }

fn step(verb: Str, take sentences: List<Text>) -> Step { Step { verb, sentences } }

const building: List<Step> = [
  step("Print", [
    "sideways at 100%, on A4 or Letter, and check the ruler.",
    "Glue the sheets of strips and stays to cardboard.",
  ]),
  step("Cut", ["out each strip and stay, and punch its holes exactly on their crosses."]),
  step("Lay", [
    "each white strip over the gray one of its pair, in an X.",
    "Seen from the root, white starts on the left.",
  ]),
  step("Join", [
    "holes that share a number with a loose paper fastener.",
    "That leaves four free holes at a rib's ends.",
  ]),
]

const rigging: List<Step> = [
  step("Open", [
    "each rib until its two stays fit.",
    "Fasten them to the free holes that have their numbers.",
  ]),
  step("Place", [
    "the suitcase on the floor, and mark the middle of its bottom edge.",
    "Measure from there to each free hole in the map's table, and lay the ribs on those places, white side up.",
  ]),
  step("Plot", [
    "each pattern's holes on its rectangle of foil, and join them in order.",
    "Cut up to 20 mm outside that outline, so that the holes stay whole, and punch them.",
  ]),
  step("Fasten", ["the foil behind the ribs, each hole on the fastener that has its number."]),
  step("Fold", [
    "the sail away by taking off the foil and both stays of every rib.",
    "Close each rib gently until it stops, and lay the ribs side by side in the suitcase.",
  ]),
]

pub view StepList(has_plan: Bool) {
  <ol>
    for one in (if has_plan { building + rigging } else { building }) key one.verb {
      <li><b>{one.verb}</b>" {one.sentences.join(" ")}"</li>
    }
  </ol>
}

const step_height = 18.0
const line_height = 5.5

pub view StepSheet(place: Str) {
  <Paper subject="Steps" place={place} caption="how to build, rig and fold away" role="group">
    for index, one in building + rigging key index {
      <g class="step" transform="translate(0 {heading_height + 8.0 + step_height * F64(index)})">
        <text>"{index + 1}."</text>
        for row, sentence in one.sentences key row {
          <text x="7" y={line_height * F64(row)}>
            if row == 0 { <tspan>"{one.verb} "</tspan> }
            {sentence}
          </text>
        }
      </g>
    }
  </Paper>
}
