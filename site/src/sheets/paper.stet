// What every printed sheet has: a title, a caption and a ruler. A unit here is a millimeter.
import ../chain { millimeters }
import ./paper_size { room_height, room_width }

pub const heading_height = 16.0

// `place` is as in "sheet 3 of 18".
pub view Paper(subject: Str, place: Str, caption: Str, children: view(), ...svg) {
  width = millimeters(room_width)
  height = millimeters(room_height) + heading_height
  title = "{subject} · {place}"

  <div class="paper">
    <svg
      class="sheet"
      viewBox="-1 0 {width + 2.0} {height}"
      width="{width + 2.0}mm"
      aria-label={title}
      ...
    >
      <text class="title" y="6">{title}</text>
      <text class="caption" y="11.5">"Lines That Fold Away · {caption}"</text>
      <path class="ruler" d="M{width - 100.0} 3v3h100v-3m-50 1v2"/>
      <text class="ruler-label" x={width - 50.0} y="11.5">"This ruler should be 100 mm long"</text>
      children()
    </svg>
  </div>
}
