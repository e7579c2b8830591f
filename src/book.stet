// The record book: the histories that the approved claims make.
import ../share/card { Lift }
import ../share/classes { WeightClass }
import ../share/status { Standing }
import ../share/steps { History, Stake, Step }
import ./history { Mark }
import ./meaning { is_history, is_latest, is_record, mark_at }
import ./rows { Claim, Lifted, Recall }
import ./state { State }

fn mark_of(claim_id: Str, lifted: Lifted, lift: Lift) -> Mark? {
  Mark { date: lifted.date, kilos: try lifted.bests.kilos(lift), sent_at: lifted.sent_at, claim_id }
}

fn in_class(db: State, class: WeightClass) -> List<(Text, Lifted)> {
  claim every (id, lifted) in result { db.approved.row(id) == lifted and lifted.class == class }
  claim every id: Text {
    if db.approved.row(id) is some(lifted) and lifted.class == class { result.has((id, lifted)) }
  }

  db.approved.all_with_key(it => it.class, class.name).to_list()
}

fn marks(db: State, class: WeightClass, lift: Lift) -> List<Mark> {
  claim if db.is_valid() {
    every mark in result { mark_at(db, class, lift, mark.claim_id) == mark }
  }

  claim if db.is_valid() {
    every id: Text {
      if mark_at(db, class, lift, id) is some(mark) { result.has(mark) }
    }
  }

  in_class(db, class).filter_map(((id, lifted)) => mark_of(id, lifted, lift))
}

// The marks that are steps in a record's history, oldest first.
pub fn holders(db: State, class: WeightClass, lift: Lift) -> List<Mark> {
  claim result.strictly_sorted(history.rises)
  claim if db.is_valid() {
    every id: Text {
      if mark_at(db, class, lift, id) is some(mark) {
        any step in result { step.date <= mark.date and step.kilos >= mark.kilos }
      }
    }
  }

  claim if db.is_valid() {
    every mark in result {
      mark_at(db, class, lift, mark.claim_id) == mark and is_record(db, class, lift, mark.claim_id)
    }
  }

  claim if db.is_valid() {
    every id: Text {
      if is_record(db, class, lift, id) {
        mark_at(db, class, lift, id) is some(mark) and result.has(mark)
      }
    }
  }

  history.steps(marks(db, class, lift))
}

pub fn holds_record(db: State, claim_id: Str, lift: Lift) -> Bool {
  lifted = db.approved.get(claim_id) else return false
  holders(db, lifted.class, lift).any(mark => mark.claim_id == claim_id)
}

pub fn standing(db: State, claim_id: Str, class: WeightClass, lift: Lift) -> Standing {
  if db.recalls.has((claim_id, lift.name)) { return :recalled }
  marks_held = holders(db, class, lift)
  position = marks_held.find_where(mark => mark.claim_id == claim_id) else return :no_record
  if position == marks_held.size - 1 { :current } else { :former }
}

fn step_for(db: State, mark: Mark) -> Step {
  lifted = db.approved.get(mark.claim_id) else panic("a mark comes from an approved claim")
  lifted.step(mark.kilos)
}

pub fn steps_of(db: State, class: WeightClass, lift: Lift) -> List<Step> {
  claim if db.is_valid() { is_history(db, class, lift, result) }

  holders(db, class, lift).map(mark => step_for(db, mark))
}

// Today's record, or none if it's vacant.
pub fn latest(db: State, class: WeightClass, lift: Lift) -> Step? {
  claim if db.is_valid() { is_latest(db, class, lift, result) }

  steps_of(db, class, lift).last()
}

pub fn histories(db: State, class: WeightClass) -> List<History> {
  Lift.all.map(lift => History { lift, steps: steps_of(db, class, lift) })
}

// Compares each history with the claim and without it. So if the claim is approved this says what
// withdrawing would undo, and otherwise what approving would do.
pub fn stakes(db: State, id: Str, saved: Claim) -> List<Stake> {
  lifted = saved.lifted()
  Lift.all.map(lift => stake(db, id, lifted, lift))
}

fn stake(db: State, id: Str, lifted: Lifted, lift: Lift) -> Stake {
  var rivals = marks(db, lifted.class, lift).filter(mark => mark.claim_id != id)
  without_claim = history.steps(rivals)
  if mark_of(id, lifted, lift) is some(own) { rivals.push(own) }
  with_claim = history.steps(rivals)

  Stake {
    lift,
    date: lifted.date,
    kilos: lifted.bests.kilos(lift),
    others: without_claim.map(mark => step_for(db, mark)),
    sets_record: with_claim.any(mark => mark.claim_id == id),
    displaced: without_claim
      .filter(mark => not with_claim.has(mark))
      .map(mark => step_for(db, mark)),
  }
}

// Recalls the certificate of each record in a class that has been cancelled since `before`, and
// calls off the recall of each that stands again.
pub fn update_recalls(edit db: State, before: State, class: WeightClass, now: Moment) {
  claim identical(db, State { ..old db, recalls: db.recalls })

  for lift in Lift.all {
    still_held = holders(db, class, lift)
    for mark in still_held { db.recalls.remove((mark.claim_id, lift.name)) }
    for mark in holders(before, class, lift) {
      if still_held.has(mark) { continue }
      recall = Recall { claim_id: mark.claim_id, lift, since: now }
      db.recalls.put((mark.claim_id, lift.name), recall)
    }
  }
}
