// The rotation, drawn as the scanner seen end on. Each group is a ring of labs around the bore, and
// the seated ones are lit.
import ../../src/overview { Board, LabPlace, Ring }
import ./words

const inner_radius = 116.0
const outer_radius = 164.0
const gap_degrees = 1.5

// About how wide a letter is in a label, in the drawing's units.
const letter_width = 8.0
const max_label_letters = 13

pub view Magnet(board: Board) {
  <svg class="magnet" viewBox="-200 -200 400 400" aria-hidden="true">
    <circle class="housing" r="198"/>
    for index, ring in board.rings {
      <RingOfLabs ring={ring} radius={if index == 0 { inner_radius } else { outer_radius }}/>
    }
    <circle class="bore" r="86"/>
    <text class="month" y="-8">{words.month_name(board.month)}</text>
    <text class="year" y="22">"{board.month.year}"</text>
  </svg>
}

view RingOfLabs(ring: Ring, radius: F64) {
  live degrees = 360.0 / F64(ring.labs.size)

  <g class="{ring.group.name}-users">
    for at, lab in ring.labs {
      <Segment lab={lab} radius={radius} start={F64(at) * @degrees} degrees={@degrees}/>
    }
  </g>
}

// `start` is measured clockwise from the top.
view Segment(lab: LabPlace, radius: F64, start: F64, degrees: F64) {
  live middle = start + degrees / 2.0
  live is_upside_down = 90.0 < @middle < 270.0

  <g class="segment" class.seated={lab.is_seated} class.own={lab.is_mine}>
    <circle
      r={radius}
      pathLength="360"
      stroke-dasharray="{max(degrees - gap_degrees, degrees / 2.0)} 360"
      transform="rotate({start + gap_degrees / 2.0 - 90.0})"
    />
    <text transform="rotate({@middle}) translate(0 {-radius}) rotate({if @is_upside_down { 180 } else { 0 }})">
      {label_for(lab.name, radius * degrees.to_radians())}
    </text>
  </g>
}

// Shortens a lab's name to fit an arc of that length. The list beside the drawing has it in full.
fn label_for(name: Str, arc_length: F64) -> Text {
  room = (arc_length / letter_width - 1.0).to_int_clamped(0, max_label_letters)
  short = name.strip_suffix(" Lab") else name
  if short.char_count() <= room { return short }
  if room < 3 { "" } else { "{short.first_bytes(room - 1).trim()}…" }
}

expect label_for("Okafor Lab", 100.0) == "Okafor"
expect label_for("Developmental Imaging", 80.0) == "Developm…"
expect label_for("Okafor Lab", 10.0) == ""
