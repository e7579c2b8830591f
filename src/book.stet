// The records' histories, which are worked out from the approved lifts.
part book_proofs

import time
import ../share/card { Lift }
import ../share/classes { WeightClass }
import ../share/groups { AgeGroup, Division }
import ../share/steps { History, Step }
import ./history { Mark }
import ./meaning { approved_card, is_history, is_latest, is_record, mark_at, step_at }
import ./rows { Lifted, key_of }
import ./state { State }

pub fn mark_of(claim_id: Str, lifted: Lifted, lift: Lift) -> Mark? {
  Mark { date: lifted.date, kilos: try lifted.bests.kilos(lift), sent_at: lifted.sent_at, claim_id }
}

fn in_division(db: State, division: Division) -> List<(Text, Lifted)> {
  claim every (id, lifted) in result { db.approved().row(id) == lifted and lifted.is_in(division) }
  claim every id: Text {
    if db.approved().row(id) is some(lifted) and lifted.is_in(division) { result.has((id, lifted)) }
  }

  db.approved().all_with_key(it => it.division, key_of(division)).to_list()
}

// Every approved lift that competes for a record, in no particular order.
pub fn marks(db: State, division: Division, lift: Lift) -> List<Mark> {
  claim if db.is_valid() { are_marks(db, division, lift, result) }

  in_division(db, division).filter_map(((id, lifted)) => mark_of(id, lifted, lift))
}

// The marks that are steps in a record's history, oldest first.
pub fn holders(db: State, division: Division, lift: Lift) -> List<Mark> {
  claim if db.is_valid() { are_holders(db, division, lift, result) }

  found = marks(db, division, lift)
  proof {
    if db.is_valid() { steps_are_holders(db, division, lift, found) }
  }

  history.steps(found)
}

pub fn holds_record(db: State, claim_id: Str, group: AgeGroup, lift: Lift) -> Bool {
  lifted = db.approved().get(claim_id) else return false
  holders(db, lifted.division(group), lift).any(mark => mark.claim_id == claim_id)
}

// Every record's holders. A list works these out once, and not for each of its rows.
pub type Holders { by_group: List<List<List<List<Mark>>>> }
  where by_group.size == AgeGroup.all.size and by_group.all(by_class => {
    by_class.size == WeightClass.all.size and by_class.all(it => it.size == Lift.all.size)
  })

pub fn Holders.new(db: State) -> Holders {
  claim if db.is_valid() { result.are_of(db) }

  Holders { by_group: AgeGroup.all.map(group => group_holders(db, group)) }
}

fn group_holders(db: State, group: AgeGroup) -> List<List<List<Mark>>> {
  claim result.size == WeightClass.all.size and result.all(it => it.size == Lift.all.size)
  claim if db.is_valid() {
    every class: WeightClass {
      every lift: Lift {
        are_holders(db, Division { class, group }, lift, result[Int(class)][Int(lift)])
      }
    }
  }

  WeightClass.all.map(class => Lift.all.map(lift => holders(db, Division { class, group }, lift)))
}

pub fn Holders.of(self, division: Division, lift: Lift) -> [Mark] {
  @by_group[Int(division.group)][Int(division.class)][Int(lift)]
}

pub spec fn Holders.are_of(self, db: State) -> Bool {
  every division: Division {
    every lift: Lift { are_holders(db, division, lift, @of(division, lift)) }
  }
}

fn step_for(db: State, mark: Mark) -> Step {
  lifted = db.approved().get(mark.claim_id) else panic("a mark comes from an approved claim")
  lifted.step(mark.kilos)
}

pub fn steps_for(db: State, marks: [Mark]) -> List<Step> {
  claim are_named(db, marks, result)

  marks.map(mark => step_for(db, mark))
}

pub fn steps_of(db: State, division: Division, lift: Lift) -> List<Step> {
  claim if db.is_valid() { is_history(db, division, lift, result) }

  held = holders(db, division, lift)
  steps = steps_for(db, held)
  proof {
    if db.is_valid() {
      names_are_the_cards(db, db, division, lift, held, steps)
      holders_make_history(db, division, lift, held, steps)
    }
  }

  steps
}

// Today's record, or none if it's vacant.
pub fn latest(db: State, division: Division, lift: Lift) -> Step? {
  claim if db.is_valid() { is_latest(db, division, lift, result) }

  steps_of(db, division, lift).last()
}

// The record as it stood at the end of a day, or none if it was vacant.
pub fn record_on(
  db: State,
  held: Holders,
  division: Division,
  lift: Lift,
  date: time.Date,
) -> Step? {
  step_for(db, try held.of(division, lift).last_where(mark => mark.date <= date))
}

pub fn histories(db: State, division: Division) -> List<History> {
  for_each_lift(division, lift => steps_of(db, division, lift))
}

// The same for a list, which has the holders already.
pub fn Holders.histories(self, db: State, division: Division) -> List<History> {
  for_each_lift(division, lift => steps_for(db, @of(division, lift)))
}

fn for_each_lift(division: Division, steps: fn(Lift) -> List<Step>) -> List<History> {
  Lift.all.map(lift => History { group: division.group, lift, steps: steps(lift) })
}
