// The record book: the histories that the approved claims make.
part book_proofs
part preview_proofs

import time
import server/store
import ../share/card { Lift }
import ../share/classes { WeightClass }
import ../share/status { Standing }
import ../share/steps { History, Stake, Step }
import ./history { Mark }
import ./meaning { approved_card, climbs, is_history, is_latest, is_record, mark_at, step_at }
import ./outcomes {
  foretells, is_alike_but_for, is_cancelled, is_foretold, is_true_preview, is_with, is_without,
}
import ./rows { Claim, Lifted, Recall }
import ./state { State }

pub fn mark_of(claim_id: Str, lifted: Lifted, lift: Lift) -> Mark? {
  Mark { date: lifted.date, kilos: try lifted.bests.kilos(lift), sent_at: lifted.sent_at, claim_id }
}

fn in_class(db: State, class: WeightClass) -> List<(Text, Lifted)> {
  claim every (id, lifted) in result { db.approved().row(id) == lifted and lifted.class == class }
  claim every id: Text {
    if db.approved().row(id) is some(lifted) and lifted.class == class { result.has((id, lifted)) }
  }

  db.approved().all_with_key(it => it.class, class.name).to_list()
}

fn marks(db: State, class: WeightClass, lift: Lift) -> List<Mark> {
  claim if db.is_valid() { are_marks(db, class, lift, result) }

  in_class(db, class).filter_map(((id, lifted)) => mark_of(id, lifted, lift))
}

// The marks that are steps in a record's history, oldest first.
pub fn holders(db: State, class: WeightClass, lift: Lift) -> List<Mark> {
  claim if db.is_valid() { are_holders(db, class, lift, result) }

  found = marks(db, class, lift)
  proof {
    if db.is_valid() { steps_are_holders(db, class, lift, found) }
  }

  history.steps(found)
}

pub fn holds_record(db: State, claim_id: Str, lift: Lift) -> Bool {
  lifted = db.approved().get(claim_id) else return false
  holders(db, lifted.class, lift).any(mark => mark.claim_id == claim_id)
}

// Every record's holders. A list works these out once, and not for each of its rows.
pub type Holders { by_class: List<List<List<Mark>>> }
  where by_class.size == WeightClass.all.size and by_class.all(it => it.size == Lift.all.size)

pub fn Holders.new(db: State) -> Holders {
  claim if db.is_valid() { result.are_of(db) }

  Holders { by_class: WeightClass.all.map(class => Lift.all.map(lift => holders(db, class, lift))) }
}

fn Holders.of(self, class: WeightClass, lift: Lift) -> [Mark] { @by_class[Int(class)][Int(lift)] }

pub spec fn Holders.are_of(self, db: State) -> Bool {
  every class: WeightClass {
    every lift: Lift { are_holders(db, class, lift, @of(class, lift)) }
  }
}

pub fn standing(
  db: State,
  held: Holders,
  claim_id: Str,
  class: WeightClass,
  lift: Lift,
) -> Standing {
  proved require if db.is_valid() { held.are_of(db) }
  claim if db.is_valid() { result == meaning.standing_at(db, class, lift, claim_id) }

  if db.recalls().get((claim_id, lift.name)) is some(recall) {
    return if recall.is_returned { :returned } else { :recalled }
  }

  marks_held = held.of(class, lift)
  prove if db.is_valid() { are_holders(db, class, lift, marks_held) }
  position = marks_held.find_where(mark => mark.claim_id == claim_id) else return :no_record
  spec last = marks_held[marks_held.size - 1]
  prove if db.is_valid() {
    is_record(db, class, lift, last.claim_id)
      and step_at(db, lift, last.claim_id)?.kilos == last.kilos
  }

  prove if db.is_valid() {
    position == marks_held.size - 1 or marks_held[position].kilos < last.kilos
  }

  if position == marks_held.size - 1 { :current } else { :former }
}

fn step_for(db: State, mark: Mark) -> Step {
  lifted = db.approved().get(mark.claim_id) else panic("a mark comes from an approved claim")
  lifted.step(mark.kilos)
}

fn steps_for(db: State, marks: [Mark]) -> List<Step> {
  claim are_named(db, marks, result)

  marks.map(mark => step_for(db, mark))
}

pub fn steps_of(db: State, class: WeightClass, lift: Lift) -> List<Step> {
  claim if db.is_valid() { is_history(db, class, lift, result) }

  held = holders(db, class, lift)
  steps = steps_for(db, held)
  proof {
    if db.is_valid() {
      names_are_the_cards(db, db, class, lift, held, steps)
      holders_make_history(db, class, lift, held, steps)
    }
  }

  steps
}

// Today's record, or none if it's vacant.
pub fn latest(db: State, class: WeightClass, lift: Lift) -> Step? {
  claim if db.is_valid() { is_latest(db, class, lift, result) }

  steps_of(db, class, lift).last()
}

// The record as it stood at the end of a day, or none if it was vacant.
pub fn record_on(
  db: State,
  held: Holders,
  class: WeightClass,
  lift: Lift,
  date: time.Date,
) -> Step? {
  step_for(db, try held.of(class, lift).last_where(mark => mark.date <= date))
}

pub fn histories(db: State, class: WeightClass) -> List<History> {
  Lift.all.map(lift => History { lift, steps: steps_of(db, class, lift) })
}

// Compares each history with the claim and without it. So if the claim is approved this says what
// withdrawing would undo, and otherwise what approving would do.
pub fn stakes(db: State, id: Str, saved: Claim) -> List<Stake> {
  claim if db.is_valid() { is_true_preview(result, db, id, saved) } by {
    stakes_make_preview(result, db, id, saved)
  }

  Lift.all.map(lift => stake(db, id, saved, lift))
}

fn stake(db: State, id: Str, saved: Claim, lift: Lift) -> Stake {
  claim result.lift == lift
  claim if db.is_valid() { is_true_stake(result, db, id, saved) }

  lifted = saved.lifted()
  var rivals = marks(db, lifted.class, lift).filter(mark => mark.claim_id != id)
  without_claim = history.steps(rivals)
  proof if db.is_valid() { rivals_alone(db, id, lifted.class, lift, rivals) }
  if mark_of(id, lifted, lift) is some(own) { rivals.push(own) }
  with_claim = history.steps(rivals)
  proof if db.is_valid() { rivals_and_claim(db, id, saved, lift, rivals) }

  displaced = without_claim.filter(mark => not with_claim.has(mark))
  found = Stake {
    lift,
    date: lifted.date,
    kilos: lifted.bests.kilos(lift),
    others: steps_for(db, without_claim),
    sets_record: with_claim.any(mark => mark.claim_id == id),
    displaced: steps_for(db, displaced),
  }

  proof if db.is_valid() {
    stake_is_true(found, db, id, saved, without_claim, with_claim, displaced)
  }

  found
}

// How many records a claim sets and displaces, as its `stakes` would say.
pub data Effect { sets: Int = 0, displaces: Int = 0 }

pub fn effect(db: State, held: Holders, id: Str, saved: Claim) -> Effect {
  lifted = saved.lifted()
  var found = Effect {}
  for lift in Lift.all {
    own = mark_of(id, lifted, lift) else continue
    steps = held.of(lifted.class, lift)
    if steps.any(it => it.keeps_out(own)) { continue }
    found.sets += 1

    // Only a record's holder can be hiding other lifts, so only those few need the whole class.
    found.displaces += if steps.has(own) {
      stake(db, id, saved, lift).displaced.size
    } else {
      steps.count(it => own.keeps_out(it))
    }
  }

  found
}

// Recalls the certificate of each record in a class that has been cancelled since `before`, and
// calls off the recall of each that stands again.
pub fn update_recalls(edit db: State, before: State, class: WeightClass, now: Moment) {
  claim db.differs_only_in_recalls(old db)
  claim if before.is_valid()
      and (old db).is_valid()
      and identical((old db).recalls(), before.recalls()) {
    outcomes.has_due_recalls(before, db, class, now)
  }

  spec start = db
  for at, lift in Lift.all {
    invariant db.differs_only_in_recalls(start)
    invariant if before.is_valid()
        and start.is_valid()
        and identical(start.recalls(), before.recalls()) {
      every other: Lift {
        every id: Text {
          db.recalls().row((id, other.name))
            == if Int(other) < at {
              outcomes.due_recall(before, start, class, other, id, now)
            } else {
              before.recalls().row((id, other.name))
            }
        }
      }
    }

    (held, still_held) = (holder_ids(before, class, lift), holder_ids(db, class, lift))
    prove if start.is_valid() { db.is_valid() }
    prove every id: Text {
      is_record(db, class, lift, id) == is_record(start, class, lift, id)
    }

    move_recalls(edit db.recalls(), lift, held, still_held, now)
  }

  prove every lift: Lift {
    every id: Text {
      is_record(db, class, lift, id) == is_record(start, class, lift, id)
    }
  }
}

fn holder_ids(db: State, class: WeightClass, lift: Lift) -> List<Text> {
  claim if db.is_valid() {
    every id: Text { result.has(id) == is_record(db, class, lift, id) }
  }

  holders(db, class, lift).map(mark => mark.claim_id)
}

fn move_recalls(
  edit recalls: store.Table<(Text, Text), Recall>,
  lift: Lift,
  held: [Text],
  still_held: [Text],
  now: Moment,
) {
  claim every id: Text {
    recalls.row((id, lift.name))
      == if still_held.has(id) {
        none
      } else if held.has(id) {
        Recall { claim_id: id, lift, since: now }
      } else {
        (old recalls).row((id, lift.name))
      }
  }

  claim every key: (Text, Text) {
    key.1 == lift.name or recalls.row(key) == (old recalls).row(key)
  }

  for claim_id in still_held { recalls.remove((claim_id, lift.name)) }
  for claim_id in held {
    if still_held.has(claim_id) { continue }
    recalls.put((claim_id, lift.name), Recall { claim_id, lift, since: now })
  }
}
