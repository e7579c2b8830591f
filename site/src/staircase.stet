// A record's history drawn as a staircase, with or without a claim dropped in at its date.
import ../../share/steps { Stake, Step }
import ./axes { Axes, Point, bottom, left, right, top }
import ./manual { date_text }

fn points_of(steps: [Step]) -> List<Point> {
  steps.map(it => Point { date: it.date, kilos: it.kilos })
}

fn describe(step: Step) -> Text { "{step.kilos} kg by {step.lifter} on {date_text(step.date)}" }

// There has to be at least one step.
pub view Staircase(steps: List<Step>) {
  live scale = Axes.around(points_of(steps), manual.today)

  <svg
    class="staircase"
    viewBox="0 0 {@scale.width(points_of(steps))} 270"
    role="img"
    aria-label="The record rose through {steps.map(describe).join(", ")}"
  >
    <Grid scale={@scale}/>
    <Stairs scale={@scale} steps={steps} displaced={[]}/>
  </svg>
}

// `kilos` is the claim's lift.
pub view StaircaseWithClaim(stake: Stake, kilos: Int) {
  live own = Point { date: stake.date, kilos }
  live scale = Axes.around(points_of(stake.others) + [@own], manual.today)
  live kept = points_of(stake.others.filter(step => not stake.displaced.has(step)))
  live with_claim = (@kept + [@own]).sorted_by(point => point.date)

  <svg
    class="staircase"
    viewBox="0 0 {@scale.width(points_of(stake.others))} 270"
    role="img"
    aria-label="This claim, {kilos} kg on {date_text(stake.date)}, in the record's history"
  >
    <Grid scale={@scale}/>
    if stake.sets_record {
      <path class="raised" d="{@scale.stairs(@with_claim)}V{bottom}Z"/>
      <path class="new-stairs" d={@scale.stairs(@with_claim)}/>
    }
    <Stairs scale={@scale} steps={stake.others} displaced={stake.displaced}/>
    <PlumbLine
      x={@scale.x(stake.date)}
      y={@scale.y(kilos)}
      kilos={kilos}
      sets_record={stake.sets_record}
    />
  </svg>
}

pub view StaircaseKey() {
  <ul class="key" aria-label="Key to the figures">
    <li>
      <svg viewBox="0 0 24 16" aria-hidden="true"><path class="stairs" d="M0 13H10V3H24"/></svg>
      "Without this claim"
    </li>
    <li>
      <svg viewBox="0 0 24 16" aria-hidden="true"><path class="new-stairs" d="M0 8H24"/></svg>
      "With it"
    </li>
    <li>
      <svg viewBox="0 0 24 16" aria-hidden="true" class="plumb">
        <path class="bob" d="M12 1l6 7l-6 7l-6 -7Z"/>
      </svg>
      "This claim"
    </li>
    <li>
      <svg viewBox="0 0 24 16" aria-hidden="true" class="displaced">
        <path d="M7 3l10 10m0 -10l-10 10"/>
      </svg>
      "Displaced by it"
    </li>
  </ul>
}

view Grid(scale: Axes) {
  for kilos in scale.weights() {
    <path class="rule" d="M{left} {scale.y(kilos)}H{right}"/>
    <text class="weight" x={left - 8} y={scale.y(kilos) + 4}>"{kilos}"</text>
  }
  for date in scale.new_years() key date.year {
    <path class="rule" d="M{scale.x(date)} {top}V{bottom + 6}"/>
    <text class="year" x={scale.x(date)} y={bottom + 23}>"{date.year}"</text>
  }
  <text class="weight" x={left - 8} y={top - 16}>"kg"</text>
  <path class="axis" d="M{left} {top - 8}V{bottom}H{right}"/>
}

view Stairs(scale: Axes, steps: List<Step>, displaced: List<Step>) {
  live points = points_of(steps)
  live labeled = scale.with_room(@points)

  if not steps.is_empty() {
    <path class="body" d="{scale.stairs(@points)}V{bottom}Z"/>
    <path class="stairs" d={scale.stairs(@points)}/>
  }
  for step in steps {
    (x, y) = (scale.x(step.date), scale.y(step.kilos))
    <g class="step" class.displaced={displaced.has(step)}>
      <title>{describe(step)}</title>
      if displaced.has(step) {
        <path d="M{x - 6} {y - 6}l12 12m0 -12l-12 12"/>
      } else {
        <circle cx={x} cy={y} r="3.5"/>
      }
      if @labeled.any(point => point.kilos == step.kilos) {
        <text x={x + 8} y={y + 5} dy="1em">"{step.kilos}"</text>
      }
    </g>
  }
}

// The claim hangs from a flag at the top, and its bob is at its weight.
view PlumbLine(x: Int, y: Int, kilos: Int, sets_record: Bool) {
  live flag_x = x.clamp(left + 70, right - 70)

  <g class="plumb" class.short={not sets_record}>
    <path class="string" d="M{x} 26V{bottom}"/>
    <path class="bob" d="M{x} {y - 8}l7 8l-7 8l-7 -8Z"/>
    <rect x={@flag_x - 70} y="3" width="140" height="23"/>
    <text x={@flag_x} y="20">"This claim, {kilos} kg"</text>
  </g>
}
