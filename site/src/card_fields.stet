// The fields of a lifter's card.
import editing { Draft }
import ../../share/card { Attempt, Attempts, Card, Kilos, Lift, Outcome, may_follow }
import ../../share/classes { Category }
import ./layout { Field }
import ./manual { Heading }

pub view CardFields(edit card: Draft<Card>) {
  <Heading number={1} title="The lifter"/>
  <div class="field-pair">
    <Field
      label="Lifter's name"
      value={edit @card.lifter}
      required
      maxlength="80"
      autocomplete="off"
    />
    <Field label="Club (optional)" value={edit @card.club} maxlength="80"/>
    <fieldset class="choice">
      <legend>"Category"</legend>
      <div>
        for category in Category.all key category {
          <label>
            <input type="radio" name="category" value={category} checked={edit @card.category}/>
            {category.label}
          </label>
        }
      </div>
    </fieldset>
    <Field
      label="Bodyweight in kg"
      value={edit @card.bodyweight}
      inputmode="decimal"
      required
      autocomplete="off"
      data-never-store=""
    />
    <Field
      label="Year of birth (optional)"
      value={edit @card.birth_year}
      inputmode="numeric"
      autocomplete="off"
      data-never-store=""
    />
  </div>

  <Heading number={2} title="The meet"/>
  <div class="field-pair">
    <Field label="Meet" value={edit @card.meet} required maxlength="80"/>
    <Field label="Date of the lifts" type="date" value={edit @card.date} required/>
  </div>

  <Heading number={3} title="The attempts"/>
  <p class="muted">"Enter all six in whole kilograms. Mark one that wasn't taken as missed."</p>
  <AttemptsFields lift={:snatch} attempts={edit @card.snatch}/>
  <AttemptsFields lift={:clean_and_jerk} attempts={edit @card.clean_and_jerk}/>
}

view AttemptsFields(lift: Lift, edit attempts: Draft<Attempts>) {
  <fieldset>
    <legend>{lift.label}</legend>
    <div class="attempts">
      <AttemptFields lift={lift} ordinal="1st" attempt={edit @attempts.first} previous={none}/>
      <AttemptFields
        lift={lift}
        ordinal="2nd"
        attempt={edit @attempts.second}
        previous={@attempts.first.value()}
      />
      <AttemptFields
        lift={lift}
        ordinal="3rd"
        attempt={edit @attempts.third}
        previous={@attempts.second.value()}
      />
    </div>
  </fieldset>
}

view AttemptFields(lift: Lift, ordinal: Str, edit attempt: Draft<Attempt>, previous: Attempt?) {
  live label = "{ordinal} {lift.noun}"
  live problem = bar_problem(previous, @attempt.kilos.value())

  <div class="attempt">
    <Field
      label={ordinal}
      aria-label={@label}
      value={edit @attempt.kilos}
      form-problem={@problem}
      inputmode="numeric"
      required
      autocomplete="off"
    />
    <fieldset class="choice" aria-label="Result of the {@label}">
      <div>
        for outcome in Outcome.all key outcome {
          <label class="is-{outcome.name}">
            <input
              type="radio"
              name="outcome-{lift.name}-{ordinal}"
              value={outcome}
              aria-label="{@label} {outcome.name}"
              checked={edit @attempt.outcome}
            />
            {if outcome is :good { "Good" } else { "Missed" }}
          </label>
        }
      </div>
    </fieldset>
  </div>
}

// The card's type refuses this too, but can't say which attempt is at fault.
fn bar_problem(previous: Attempt?, kilos: Kilos?) -> Text? {
  earlier = try previous
  if may_follow(earlier, Attempt { kilos: try kilos, outcome: :good }) { return none }
  match earlier.outcome {
    :good => "The bar has to go up after a good {earlier.kilos} kg."
    :missed => "The bar can't go down from {earlier.kilos} kg."
  }
}
