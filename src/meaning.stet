// What the records mean, in terms of nothing but the saved cards. The server never runs this. It's
// the measure for the claims about what the server sends, so it mustn't share any of that code.
import ../share/card { Card, Lift }
import ../share/classes { WeightClass }
import ../share/groups { Division }
import ../share/status { Standing }
import ../share/steps { History, Step }
import ./history { Mark, beats }
import ./state { State }

// What a claim enters for one record: nothing unless it's approved, is in that class and age group,
// and has a good lift.
pub spec fn mark_at(db: State, division: Division, lift: Lift, id: Text) -> Mark? {
  saved = try db.claim_at(id)
  if saved.status is not :approved or not saved.card.is_in(division) { return none }
  kilos = try saved.card.counts_for(lift)
  Mark { date: saved.card.date, kilos, sent_at: saved.sent_at, claim_id: id }
}

// A claim holds a record if no other approved claim beats it.
pub spec fn is_record(db: State, division: Division, lift: Lift, id: Text) -> Bool {
  own = mark_at(db, division, lift, id) else return false
  every other_id: Text {
    if mark_at(db, division, lift, other_id) is some(other) { not beats(other, own) }
  }
}

// How a claim's lift is shown as a step.
pub spec fn step_at(db: State, lift: Lift, id: Text) -> Step? {
  card = (try db.claim_at(id)).card
  kilos = try card.counts_for(lift)
  Step { kilos, date: card.date, lifter: card.lifter, club: card.club, meet: card.meet }
}

// Whether no record is heavier than this claim's.
pub spec fn is_unbroken(db: State, division: Division, lift: Lift, id: Text) -> Bool {
  own = step_at(db, lift, id) else return false
  every other: Text {
    if is_record(db, division, lift, other) and step_at(db, lift, other) is some(step) {
      step.kilos <= own.kilos
    }
  }
}

// What has come of one lift of a claim.
pub spec fn standing_at(db: State, division: Division, lift: Lift, id: Text) -> Standing {
  if db.recalls().row((id, division.group.name, lift.name))?.is_returned == true {
    return :returned
  }

  if db.recalls().row((id, division.group.name, lift.name)) is not none { return :recalled }
  if not is_record(db, division, lift, id) { return :no_record }
  if is_unbroken(db, division, lift, id) { :current } else { :former }
}

pub spec fn climbs(earlier: Step, later: Step) -> Bool {
  earlier.date < later.date and earlier.kilos < later.kilos
}

// Each step is later and heavier than the one before, each is a record as its card has it, and no
// record is missing. Nor is any lifter passed over: by the day of each approved lift, the record is
// at least that heavy.
pub spec fn is_history(db: State, division: Division, lift: Lift, steps: [Step]) -> Bool {
  are_records = every step in steps {
    any id: Text {
      is_record(db, division, lift, id) and step_at(db, lift, id) == step
    }
  }

  none_is_missing = every id: Text {
    if is_record(db, division, lift, id) { step_at(db, lift, id) is some(step) and steps.has(step) }
  }

  none_is_passed_over = every id: Text {
    if mark_at(db, division, lift, id) is some(mark) {
      any step in steps { step.date <= mark.date and step.kilos >= mark.kilos }
    }
  }

  steps.strictly_sorted(climbs) and are_records and none_is_missing and none_is_passed_over
}

// A division's three histories.
pub spec fn is_record_book(db: State, division: Division, histories: [History]) -> Bool {
  histories.map(it => it.lift) == Lift.all and every it in histories {
    it.group == division.group and is_history(db, division, it.lift, it.steps)
  }
}

// Today's record is as heavy as any approved lift, and is only vacant if there's none.
pub spec fn is_latest(db: State, division: Division, lift: Lift, latest: Step?) -> Bool {
  step = latest else return every id: Text { mark_at(db, division, lift, id) is none }
  (any id: Text {
    is_record(db, division, lift, id) and step_at(db, lift, id) == step
  })
    and every id: Text {
      if mark_at(db, division, lift, id) is some(mark) { mark.kilos <= step.kilos }
    }
}

// A claim's card and its time of sending, if it's approved.
pub spec fn approved_card(db: State, id: Text) -> (Card, Moment)? {
  saved = try db.claim_at(id)
  if saved.status is :approved { (saved.card, saved.sent_at) } else { none }
}

// Whether the same claims hold one record in both, and are shown alike.
pub spec fn has_same_records(one: State, other: State, division: Division, lift: Lift) -> Bool {
  every id: Text {
    is_record(one, division, lift, id) == is_record(other, division, lift, id)
      and (not is_record(one, division, lift, id)
        or step_at(one, lift, id) == step_at(other, lift, id))
  }
}

pub proof fn same_cards_same_records(one: State, other: State, division: Division, lift: Lift) {
  require every id: Text { approved_card(one, id) == approved_card(other, id) }
  claim has_same_records(one, other, division, lift)

  prove every id: Text {
    mark_at(one, division, lift, id) == mark_at(other, division, lift, id)
  }
}

// The same as `approved_card`, with the year of birth rubbed out.
pub spec fn approved_without_year(db: State, id: Text) -> (Card, Moment)? {
  (card, sent_at) = try approved_card(db, id)
  (Card { ..card, birth_year: none }, sent_at)
}

pub proof fn open_ignores_years(one: State, other: State, class: WeightClass, lift: Lift) {
  spec open = Division { class, group: :open }

  require every id: Text {
    approved_without_year(one, id) == approved_without_year(other, id)
  }

  claim has_same_records(one, other, open, lift)

  prove every id: Text {
    mark_at(one, open, lift, id) == mark_at(other, open, lift, id)
  }
}

pub proof fn same_records_same_history(
  one: State,
  other: State,
  division: Division,
  lift: Lift,
  steps: [Step],
  other_steps: [Step],
) {
  require has_same_records(one, other, division, lift)
  require is_history(one, division, lift, steps), is_history(other, division, lift, other_steps)
  claim steps == other_steps

  same_members_sorted(steps, other_steps, climbs)
}
