// A claim as its claimant and the secretary both see it.
import ../../share/card { Attempts, Card, Lift }
import ../../share/status { Status }
import ../../src/claims { ClaimDetails }
import ./barbell { Barbell }
import ./manual { Figure, date_text, moment_text }

pub view StatusStamp(status: Status) { <span class="stamp is-{status.name}">{status.label}</span> }

pub view Scoresheet(card: Card) {
  <div class="scoresheet">
    <dl>
      <div><dt>"Class"</dt><dd>{card.weight_class().label()}</dd></div>
      <div><dt>"Bodyweight (private)"</dt><dd>"{card.bodyweight} kg"</dd></div>
      <div>
        <dt>"Born (private)"</dt>
        <dd class="born">
          if card.birth_year is some(year) and card.age() is some(age) {
            "{year}, age {age}"
          } else {
            "Not given"
          }
        </dd>
      </div>
      <div>
        <dt>"Groups"</dt><dd class="groups">{card.groups().map(it => it.label).join(", ")}</dd>
      </div>
      <div>
        <dt>"Club"</dt>
        <dd>
          {if card.club.is_blank() { "Unattached" } else { card.club }}
        </dd>
      </div>
      <div><dt>"Meet"</dt><dd>{card.meet}</dd></div>
      <div><dt>"Date"</dt><dd>{date_text(card.date)}</dd></div>
    </dl>
    <dl class="lifts">
      <AttemptBoxes lift={:snatch} attempts={card.snatch}/>
      <AttemptBoxes lift={:clean_and_jerk} attempts={card.clean_and_jerk}/>
      <div>
        <dt>"Total"</dt>
        <dd class="total">
          if card.bests().kilos(:total) is some(total) { "{total} kg" } else { "None" }
        </dd>
      </div>
    </dl>
  </div>
}

view AttemptBoxes(lift: Lift, attempts: Attempts) {
  <div>
    <dt>{lift.label}</dt>
    <dd class="boxes">
      for position, attempt in attempts.list() key position {
        <span
          class="box is-{attempt.outcome.name}"
          class.best={attempt.outcome is :good and attempts.best() == attempt.kilos}
        >
          <b>"{attempt.kilos}"</b>
          <small>" {attempt.outcome.name}"</small>
        </span>
      }
    </dd>
  </div>
}

pub view BestBars(number: Str, card: Card) {
  live bests = card.bests()

  <Figure number={number} caption="The bar at the best snatch, and at the best clean and jerk.">
    <div class="bars">
      <Barbell category={card.category} kilos={@bests.snatch} has_key={false}/>
      <Barbell category={card.category} kilos={@bests.clean_and_jerk} has_key={false}/>
    </div>
  </Figure>
}

data Entry { at: Moment, text: Text }

// What has happened to a claim, oldest first.
pub view Logbook(details: ClaimDetails) {
  live sending: List<Entry> = [
    Entry { at: details.sent_at, text: "This card was sent by {details.claimant}." },
  ]
  live decisions = details.decisions.map(it => Entry {
    at: it.at,
    text: "{it.status.label} by {it.by}{if it.reason.is_empty() { "." } else { ": {it.reason}" }}",
  })

  <ol class="logbook">
    for position, entry in (@sending + @decisions).sorted_by(it => it.at) key position {
      <li><small>{moment_text(entry.at)}</small><span>{entry.text}</span></li>
    }
  </ol>
}
