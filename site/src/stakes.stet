// What a card's lifts would do to the records, as far as the public histories show.
import time
import ../../share/card { Bests }
import ../../share/classes { WeightClass }
import ../../share/groups { AgeGroup }
import ../../share/steps { Stake }
import ../../src/records
import ./manual { date_text }

// A card that `is_sent` already may win a tie. The histories don't say, since the time that another
// claim was sent is private.
pub view StakeLists(
  weight_class: WeightClass,
  groups: List<AgeGroup>,
  date: time.Date,
  bests: Bests,
  is_sent: Bool,
) {
  for group in groups key group {
    <StakeList
      weight_class={weight_class}
      group={group}
      date={date}
      bests={bests}
      is_sent={is_sent}
    />
  }
}

view StakeList(
  weight_class: WeightClass,
  group: AgeGroup,
  date: time.Date,
  bests: Bests,
  is_sent: Bool,
) {
  live histories = Server.records.histories(weight_class, group: group)

  <h3 class="group-name">{group.label}</h3>
  <ul class="stakes" data-group={group.name}>
    for history in @histories else [] {
      stake = history.stake_for(date, bests.kilos(history.lift))
      may_win_tie = is_sent and stake.is_tie()
      is_at_stake = stake.sets_record or may_win_tie
      <li class.at-stake={is_at_stake}>
        <h4>
          {stake.lift.label}
          if stake.kilos is some(kilos) { ", {kilos} kg" }
        </h4>
        if is_at_stake { <span class="stamp is-record">"At stake"</span> }
        <p>
          {comparison(stake)}{later_steps(stake)}
          if may_win_tie {
            " That may be this one, but changing its card would count as sending it anew."
          }
        </p>
      </li>
    }
  </ul>
}

// Says how the lift compares with the record as it stood on its day.
pub fn comparison(stake: Stake) -> Text {
  kilos = stake.kilos
    else return if stake.lift is :total {
      "A total needs a good lift of each kind."
    } else {
      "There's no good {stake.lift.noun} on the card."
    }

  standing = stake.standing() else return "The record was vacant that day."
  record = "{standing.lifter}'s {standing.kilos} kg of {date_text(standing.date)}"
  if kilos > standing.kilos {
    return "That's {kilos - standing.kilos} kg more than {record}."
  }

  if kilos < standing.kilos {
    return "That's {standing.kilos - kilos} kg short of {record}."
  }

  if not stake.is_tie() {
    return "That equals {record}, and a record has to be heavier."
  }

  if stake.sets_record {
    return "That ties with {record}, and this claim was sent first."
  }

  "That ties with {record}. The claim that was sent first holds it."
}

fn later_steps(stake: Stake) -> Text {
  if not stake.sets_record { return "" }
  cancels = if stake.displaced.is_empty() {
    ""
  } else {
    " It would cancel {stake.displaced.size.with_noun("record", "records")}."
  }

  if stake.broken_by() is some(step) {
    "{cancels} It would have stood until {date_text(step.date)}."
  } else {
    "{cancels} It would be today's record."
  }
}
