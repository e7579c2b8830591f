// The record book: the histories that the approved claims make.
import ../share/card { Lift }
import ../share/classes { WeightClass }
import ../share/status { Standing }
import ../share/steps { History, Stake, Step }
import ./history { Mark }
import ./rows { Claim, Lifted, Recall }
import ./state { State }

fn mark_of(claim_id: Str, lifted: Lifted, lift: Lift) -> Mark? {
  Mark { date: lifted.date, kilos: try lifted.bests.kilos(lift), sent_at: lifted.sent_at, claim_id }
}

fn marks(db: State, class: WeightClass, lift: Lift) -> List<Mark> {
  in_class = db.approved.all_with_key(it => it.class, class.name).to_list()
  in_class.filter_map(((id, lifted)) => mark_of(id, lifted, lift))
}

// The marks that are steps in a record's history, oldest first.
pub fn holders(db: State, class: WeightClass, lift: Lift) -> List<Mark> {
  history.steps(marks(db, class, lift))
}

pub fn holds_record(db: State, claim_id: Str, lift: Lift) -> Bool {
  lifted = db.approved.get(claim_id) else return false
  holders(db, lifted.class, lift).any(mark => mark.claim_id == claim_id)
}

pub fn standing(db: State, claim_id: Str, class: WeightClass, lift: Lift) -> Standing {
  if db.recalls.has((claim_id, lift.name)) { return :recalled }
  marks_held = holders(db, class, lift)
  position = marks_held.find_where(mark => mark.claim_id == claim_id) else return :no_record
  if position == marks_held.size - 1 { :current } else { :former }
}

fn step_for(db: State, mark: Mark) -> Step {
  lifted = db.approved.get(mark.claim_id) else panic("a mark comes from an approved claim")
  lifted.step(mark.kilos)
}

pub fn steps_of(db: State, class: WeightClass, lift: Lift) -> List<Step> {
  holders(db, class, lift).map(mark => step_for(db, mark))
}

pub fn histories(db: State, class: WeightClass) -> List<History> {
  Lift.all.map(lift => History { lift, steps: steps_of(db, class, lift) })
}

// Compares each history with the claim and without it. So if the claim is approved this says what
// withdrawing would undo, and otherwise what approving would do.
pub fn stakes(db: State, id: Str, saved: Claim) -> List<Stake> {
  lifted = saved.lifted()
  Lift.all.map(lift => stake(db, id, lifted, lift))
}

fn stake(db: State, id: Str, lifted: Lifted, lift: Lift) -> Stake {
  var rivals = marks(db, lifted.class, lift).filter(mark => mark.claim_id != id)
  without_claim = history.steps(rivals)
  if mark_of(id, lifted, lift) is some(own) { rivals.push(own) }
  with_claim = history.steps(rivals)

  Stake {
    lift,
    date: lifted.date,
    kilos: lifted.bests.kilos(lift),
    others: without_claim.map(mark => step_for(db, mark)),
    sets_record: with_claim.any(mark => mark.claim_id == id),
    displaced: without_claim
      .filter(mark => not with_claim.has(mark))
      .map(mark => step_for(db, mark)),
  }
}

// Recalls the certificate of each record in a class that has been cancelled since `before`, and
// calls off the recall of each that stands again.
pub fn update_recalls(edit db: State, before: State, class: WeightClass, now: Moment) {
  claim identical(db, State { ..old db, recalls: db.recalls })

  for lift in Lift.all {
    still_held = holders(db, class, lift)
    for mark in still_held { db.recalls.remove((mark.claim_id, lift.name)) }
    for mark in holders(before, class, lift) {
      if still_held.has(mark) { continue }
      recall = Recall { claim_id: mark.claim_id, lift, since: now }
      db.recalls.put((mark.claim_id, lift.name), recall)
    }
  }
}
