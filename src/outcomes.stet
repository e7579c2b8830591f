// What an approval or a withdrawal does to the records, and what its preview promises. Like
// meaning.stet, this is only for claims.
import ../share/card { Card, Lift }
import ../share/classes { WeightClass }
import ../share/groups { AgeGroup, Division }
import ../share/steps { Stake }
import ./history { beats }
import ./meaning {
  approved_card, climbs, has_same_records, is_history, is_record, mark_at, step_at,
}
import ./rows { Claim, Recall }
import ./state { State }

// Whether the same cards are approved in both, leaving aside one claim.
pub spec fn is_alike_but_for(one: State, other: State, id: Text) -> Bool {
  every other_id: Text {
    other_id == id or approved_card(one, other_id) == approved_card(other, other_id)
  }
}

// Whether `other` is the book as it is or would be without this claim's approval.
pub spec fn is_without(other: State, db: State, id: Text) -> Bool {
  is_alike_but_for(other, db, id) and approved_card(other, id) is none
}

// Whether `other` is the book as it is or would be with this claim approved.
pub spec fn is_with(other: State, db: State, id: Text, saved: Claim) -> Bool {
  is_alike_but_for(other, db, id) and approved_card(other, id) == (saved.card, saved.sent_at)
}

// Whether a claim holds a record in `before`, and no longer does in `after`.
pub spec fn is_cancelled(
  before: State,
  after: State,
  division: Division,
  lift: Lift,
  id: Text,
) -> Bool {
  is_record(before, division, lift, id) and not is_record(after, division, lift, id)
}

// Whether a stake tells the truth about the book without a claim and with it: what the history is
// without it, whether it sets a record, and just which records it cancels.
pub spec fn foretells(
  stake: Stake,
  division: Division,
  without_it: State,
  with_it: State,
  id: Text,
) -> Bool {
  opaque
  lift = stake.lift
  are_cancelled = every step in stake.displaced {
    any other: Text {
      is_cancelled(without_it, with_it, division, lift, other)
        and step_at(without_it, lift, other) == step
    }
  }

  none_is_missing = every other: Text {
    if is_cancelled(without_it, with_it, division, lift, other) {
      step_at(without_it, lift, other) is some(step) and stake.displaced.has(step)
    }
  }

  is_history(without_it, division, lift, stake.others)
    and stake.sets_record == is_record(with_it, division, lift, id)
    and stake.displaced.strictly_sorted(climbs)
    and are_cancelled
    and none_is_missing
}

// Whether a preview, which has a stake for each record of each of a claim's groups, tells the truth
// about that claim, and the claim changes the records of no other class or group.
pub spec fn is_foretold(
  stakes: [Stake],
  card: Card,
  without_it: State,
  with_it: State,
  id: Text,
) -> Bool {
  opaque
  stakes.map(it => (it.group, it.lift)) == card.records()
    and (every stake in stakes {
      stake.date == card.date
        and stake.kilos == card.counts_for(stake.lift)
        and foretells(
          stake,
          Division { class: card.weight_class(), group: stake.group },
          without_it,
          with_it,
          id,
        )
    })
    and every division: Division {
      every lift: Lift {
        card.is_in(division) or has_same_records(without_it, with_it, division, lift)
      }
    }
}

// Whether a preview that's made now would come true, for the book without the claim and with it.
pub spec fn is_true_preview(stakes: [Stake], db: State, id: Text, saved: Claim) -> Bool {
  every without_it: State {
    every with_it: State {
      if is_without(without_it, db, id) and is_with(with_it, db, id, saved) {
        is_foretold(stakes, saved.card, without_it, with_it, id)
      }
    }
  }
}

pub proof fn other_divisions_stay(
  db: State,
  without_it: State,
  with_it: State,
  id: Text,
  saved: Claim,
  division: Division,
  lift: Lift,
) {
  require is_without(without_it, db, id), is_with(with_it, db, id, saved)
  require not saved.card.is_in(division)
  claim has_same_records(without_it, with_it, division, lift)

  prove every other: Text {
    mark_at(without_it, division, lift, other) == mark_at(with_it, division, lift, other)
  }
}

// Whether withdrawing a claim's approval has cost no other claim its record, and has given one to
// just those that no other approved lift beats.
pub spec fn is_restored(
  before: State,
  after: State,
  division: Division,
  lift: Lift,
  id: Text,
) -> Bool {
  none_is_lost = every other: Text {
    other == id or not is_cancelled(before, after, division, lift, other)
  }

  are_restored = every other: Text {
    if other != id and mark_at(before, division, lift, other) is some(own) {
      is_record(after, division, lift, other) == every competitor: Text {
        if competitor != id and mark_at(before, division, lift, competitor) is some(mark) {
          not beats(mark, own)
        }
      }
    }
  }

  not is_record(after, division, lift, id) and none_is_lost and are_restored
}

pub proof fn withdrawing_restores(
  before: State,
  after: State,
  division: Division,
  lift: Lift,
  id: Text,
) {
  require is_without(after, before, id)
  claim is_restored(before, after, division, lift, id)

  prove every other: Text {
    mark_at(after, division, lift, other)
      == if other == id { none } else { mark_at(before, division, lift, other) }
  }
}

// What a lift's recall should be after a change to its class: none if it's a record, a new one if
// it has just been cancelled, and otherwise whatever it had.
pub spec fn due_recall(
  before: State,
  after: State,
  division: Division,
  lift: Lift,
  id: Text,
  now: Moment,
) -> Recall? {
  if is_record(after, division, lift, id) { return none }
  if is_record(before, division, lift, id) {
    return Recall { claim_id: id, group: division.group, lift, since: now }
  }

  before.recalls().row((id, division.group.name, lift.name))
}

pub spec fn has_due_recalls(before: State, after: State, class: WeightClass, now: Moment) -> Bool {
  every group: AgeGroup {
    every lift: Lift {
      every id: Text {
        after.recalls().row((id, group.name, lift.name))
          == due_recall(before, after, Division { class, group }, lift, id, now)
      }
    }
  }
}
