// A loaded barbell in line drawing, with numbered callouts and their key.
import ../../share/card { Kilos }
import ../../share/classes { Category }
import ./loading { Loading, Plate, load }

// Distances from the middle of the bar.
const shoulder_start = 168
const sleeve_start = 178
const sleeve_end = 306

const collar_length = 15
const collar_radius = 16

// Every part is a cylinder along the bar.
data Part { start: Int, end: Int, radius: Int, plate: Plate? = none }

// A callout points at the top of a part.
data Callout { key text: Text, x: Int, y: Int }

// With no `kilos`, the bar is bare.
pub view Barbell(category: Category, kilos: Kilos?, has_key: Bool = true) {
  live loaded = if kilos is some(weight) { load(category, weight) } else { loading.bare(category) }
  live label = if kilos is some(weight) {
    "A barbell loaded to {weight} kg"
  } else {
    "A bare barbell"
  }

  live callouts = if has_key { callouts_for(@loaded) } else { [] }

  <div class="barbell">
    <svg
      viewBox={if has_key { "-325 -112 650 190" } else { "-325 -72 650 144" }}
      role="img"
      aria-label={@label}
    >
      <path class="center-line" d="M-324 0H324"/>
      for position, part in parts(@loaded) key position { <Cylinder part={part}/> }
      for x in 0..28 key x {
        <path class="knurl" d="M{58 + x * 4} -4l-4 8M{-52 - x * 4} -4l-4 8"/>
      }
      for position, callout in @callouts {
        // The bar's balloon is straight above it, and the rest fan out over the sleeve.
        x = if position == 0 { callout.x } else { 290 - 30 * (@callouts.size - 1 - position) }
        <Balloon number={position + 1} x={x} callout={callout}/>
      }
      if kilos is some(weight) { <text class="load" x="-10" y="-22">"{weight} kg"</text> }
    </svg>
    if has_key {
      <ol>
        for callout in @callouts { <li>{callout.text}</li> }
      </ol>
    }
  </div>
}

// The bar is seen a little from the right, so each part shows its right face and the next covers
// it.
view Cylinder(part: Part) {
  live radius = part.radius
  live bulge = F64(part.radius) / 5.0

  <g data-plate={part.plate?.name} class="rim-{part.plate?.color else "none"}">
    <path d="M{part.end} {-@radius}H{part.start}A{@bulge} {@radius} 0 0 0 {part.start} {@radius}H{part.end}"/>
    <ellipse cx={part.end} cy="0" rx={@bulge} ry={@radius}/>
    if part.plate is not none {
      <ellipse class="fine" cx={part.end} cy="0" rx={@bulge * 0.78} ry={F64(@radius) * 0.84}/>
      <ellipse class="fine" cx={part.end} cy="0" rx={@bulge * 0.36} ry={F64(@radius) * 0.36}/>
    }
  </g>
}

view Balloon(number: Int, x: Int, callout: Callout) {
  <g class="balloon">
    <path d="M{x} -96V-74L{callout.x} {callout.y}"/>
    <circle cx={x} cy="-96" r="11"/>
    <text x={x} y="-91">"{number}"</text>
  </g>
}

// The plates and the collar on the right sleeve, from the inside out.
fn stack(loaded: Loading) -> List<Part> {
  var stacked = List<Part>(), start = sleeve_start
  for plate in loaded.plates {
    stacked.push(Part { start, end: start + plate.thickness, radius: plate.radius, plate })
    start += plate.thickness
  }

  if loaded.has_collars {
    stacked.push(Part { start, end: start + collar_length, radius: collar_radius })
  }

  stacked
}

// All the parts, from left to right.
fn parts(loaded: Loading) -> List<Part> {
  var right: List<Part> = [Part { start: shoulder_start, end: sleeve_start, radius: 11 }]
  right.extend(stack(loaded))
  right.push(Part { start: right[right.size - 1].end, end: sleeve_end, radius: 7 })

  left = right.reversed().map(part => Part { ..part, start: -part.end, end: -part.start })
  left + [Part { start: -shoulder_start, end: shoulder_start, radius: 4 }] + right
}

fn callouts_for(loaded: Loading) -> List<Callout> {
  var callouts: List<Callout> = [Callout { text: "Bar, {loaded.bar} kg", x: 80, y: -4 }]
  for part in stack(loaded) {
    text = if part.plate is some(plate) {
      "{2 * loaded.plates.count(it => it == plate)} × {plate.label} kg"
    } else {
      "Collars, 2 × 2.5 kg"
    }

    if callouts.any(it => it.text == text) { continue }
    callouts.push(Callout { text, x: (part.start + part.end) / 2, y: -part.radius })
  }

  callouts
}
