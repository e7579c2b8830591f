// The record book: the histories that the approved claims make.
part book_proofs

import time
import server/store
import ../share/card { Card, Lift }
import ../share/classes { WeightClass }
import ../share/groups { AgeGroup, Division }
import ../share/status { Standing }
import ../share/steps { History, Step }
import ./history { Mark }
import ./meaning { approved_card, is_history, is_latest, is_record, mark_at, step_at }
import ./outcomes
import ./rows { Lifted, Recall, RecallKey }
import ./state { State }

pub fn mark_of(claim_id: Str, lifted: Lifted, lift: Lift) -> Mark? {
  Mark { date: lifted.date, kilos: try lifted.bests.kilos(lift), sent_at: lifted.sent_at, claim_id }
}

fn in_division(db: State, division: Division) -> List<(Text, Lifted)> {
  claim every (id, lifted) in result { db.approved().row(id) == lifted and lifted.is_in(division) }
  claim every id: Text {
    if db.approved().row(id) is some(lifted) and lifted.is_in(division) { result.has((id, lifted)) }
  }

  db.approved()
    .all_with_key(it => it.division, (division.class.name, division.group.name))
    .to_list()
}

// Every approved lift that competes for a record, in no particular order.
pub fn marks(db: State, division: Division, lift: Lift) -> List<Mark> {
  claim if db.is_valid() { are_marks(db, division, lift, result) }

  in_division(db, division).filter_map(((id, lifted)) => mark_of(id, lifted, lift))
}

// The marks that are steps in a record's history, oldest first.
pub fn holders(db: State, division: Division, lift: Lift) -> List<Mark> {
  claim if db.is_valid() { are_holders(db, division, lift, result) }

  found = marks(db, division, lift)
  proof {
    if db.is_valid() { steps_are_holders(db, division, lift, found) }
  }

  history.steps(found)
}

pub fn holds_record(db: State, claim_id: Str, group: AgeGroup, lift: Lift) -> Bool {
  lifted = db.approved().get(claim_id) else return false
  holders(db, Division { class: lifted.class, group }, lift).any(mark => mark.claim_id == claim_id)
}

// Every record's holders. A list works these out once, and not for each of its rows.
pub type Holders { by_group: List<List<List<List<Mark>>>> }
  where by_group.size == AgeGroup.all.size and by_group.all(by_class => {
    by_class.size == WeightClass.all.size and by_class.all(it => it.size == Lift.all.size)
  })

pub fn Holders.new(db: State) -> Holders {
  claim if db.is_valid() { result.are_of(db) }

  Holders { by_group: AgeGroup.all.map(group => group_holders(db, group)) }
}

fn group_holders(db: State, group: AgeGroup) -> List<List<List<Mark>>> {
  claim result.size == WeightClass.all.size and result.all(it => it.size == Lift.all.size)
  claim if db.is_valid() {
    every class: WeightClass {
      every lift: Lift {
        are_holders(db, Division { class, group }, lift, result[Int(class)][Int(lift)])
      }
    }
  }

  WeightClass.all.map(class => Lift.all.map(lift => holders(db, Division { class, group }, lift)))
}

pub fn Holders.of(self, division: Division, lift: Lift) -> [Mark] {
  @by_group[Int(division.group)][Int(division.class)][Int(lift)]
}

pub spec fn Holders.are_of(self, db: State) -> Bool {
  every division: Division {
    every lift: Lift { are_holders(db, division, lift, @of(division, lift)) }
  }
}

pub fn standing(
  db: State,
  held: Holders,
  claim_id: Str,
  division: Division,
  lift: Lift,
) -> Standing {
  proved require if db.is_valid() { held.are_of(db) }
  claim if db.is_valid() { result == meaning.standing_at(db, division, lift, claim_id) }

  if db.recalls().get((claim_id, division.group.name, lift.name)) is some(recall) {
    return if recall.is_returned { :returned } else { :recalled }
  }

  marks_held = held.of(division, lift)
  prove if db.is_valid() { are_holders(db, division, lift, marks_held) }
  position = marks_held.find_where(mark => mark.claim_id == claim_id) else return :no_record
  spec last = marks_held[marks_held.size - 1]
  prove if db.is_valid() {
    is_record(db, division, lift, last.claim_id)
      and step_at(db, lift, last.claim_id)?.kilos == last.kilos
  }

  prove if db.is_valid() {
    position == marks_held.size - 1 or marks_held[position].kilos < last.kilos
  }

  if position == marks_held.size - 1 { :current } else { :former }
}

fn step_for(db: State, mark: Mark) -> Step {
  lifted = db.approved().get(mark.claim_id) else panic("a mark comes from an approved claim")
  lifted.step(mark.kilos)
}

pub fn steps_for(db: State, marks: [Mark]) -> List<Step> {
  claim are_named(db, marks, result)

  marks.map(mark => step_for(db, mark))
}

pub fn steps_of(db: State, division: Division, lift: Lift) -> List<Step> {
  claim if db.is_valid() { is_history(db, division, lift, result) }

  held = holders(db, division, lift)
  steps = steps_for(db, held)
  proof {
    if db.is_valid() {
      names_are_the_cards(db, db, division, lift, held, steps)
      holders_make_history(db, division, lift, held, steps)
    }
  }

  steps
}

// Today's record, or none if it's vacant.
pub fn latest(db: State, division: Division, lift: Lift) -> Step? {
  claim if db.is_valid() { is_latest(db, division, lift, result) }

  steps_of(db, division, lift).last()
}

// The record as it stood at the end of a day, or none if it was vacant.
pub fn record_on(
  db: State,
  held: Holders,
  division: Division,
  lift: Lift,
  date: time.Date,
) -> Step? {
  step_for(db, try held.of(division, lift).last_where(mark => mark.date <= date))
}

pub fn histories(db: State, division: Division) -> List<History> {
  Lift.all.map(lift => History { group: division.group, lift, steps: steps_of(db, division, lift) })
}

// The same for a list, which has the holders already.
pub fn held_histories(db: State, held: Holders, division: Division) -> List<History> {
  Lift.all.map(lift => History {
    group: division.group,
    lift,
    steps: steps_for(db, held.of(division, lift)),
  })
}

// The sum of the revisions of a card's divisions.
pub fn revision_for(db: State, card: Card) -> Int {
  card.groups().sum(group => db.revisions().get((card.weight_class().name, group.name)) else 0)
}

// Counts a decision in each division whose histories it has changed since `before`. Those are the
// ones in which the claim itself has gained or lost a record.
pub fn update_revisions(edit db: State, before: State, id: Str, card: Card) {
  changed = card.groups().filter(group => Lift.all.any(lift => {
    holds_record(before, id, group, lift) != holds_record(db, id, group, lift)
  }))

  add_one(edit db.revisions(), changed.map(group => (card.weight_class().name, group.name)))
}

fn add_one(edit counts: store.Table<(Text, Text), Int>, keys: [(Text, Text)]) {
  for key in keys { counts.put(key, (counts.get(key) else 0) + 1) }
}

// Recalls the certificate of each record in a class that has been cancelled since `before`, and
// calls off the recall of each that stands again.
pub fn update_recalls(edit db: State, before: State, class: WeightClass, now: Moment) {
  claim db.differs_only_in_recalls(old db)
  claim if before.is_valid()
      and (old db).is_valid()
      and identical((old db).recalls(), before.recalls()) {
    outcomes.has_due_recalls(before, db, class, now)
  }

  spec start = db
  for at, group in AgeGroup.all {
    invariant db.differs_only_in_recalls(start)
    invariant if before.is_valid()
        and start.is_valid()
        and identical(start.recalls(), before.recalls()) {
      every other: AgeGroup {
        every lift: Lift {
          every id: Text {
            db.recalls().row((id, other.name, lift.name))
              == if Int(other) < at {
                outcomes.due_recall(before, start, Division { class, group: other }, lift, id, now)
              } else {
                before.recalls().row((id, other.name, lift.name))
              }
          }
        }
      }
    }

    proof same_but_for_recalls(db, start)
    update_division(edit db, before, Division { class, group }, now)
  }

  proof same_but_for_recalls(db, start)
}

fn update_division(edit db: State, before: State, division: Division, now: Moment) {
  claim db.differs_only_in_recalls(old db)
  claim every key: RecallKey {
    key.1 == division.group.name or db.recalls().row(key) == (old db).recalls().row(key)
  }

  claim if before.is_valid() and (old db).is_valid() {
    every lift: Lift { is_updated(db, old db, before, division, lift, now) }
  }

  spec start = db
  for at, lift in Lift.all {
    invariant db.differs_only_in_recalls(start)
    invariant every key: RecallKey {
      (key.1 == division.group.name and Lift.all[..at].any(done => done.name == key.2))
        or db.recalls().row(key) == start.recalls().row(key)
    }

    invariant if before.is_valid() and start.is_valid() {
      every done: Lift {
        Int(done) >= at or is_updated(db, start, before, division, done, now)
      }
    }

    (held, still_held) = (holder_ids(before, division, lift), holder_ids(db, division, lift))
    proof same_but_for_recalls(db, start)
    move_recalls(edit db.recalls(), division.group, lift, held, still_held, now)
  }
}

fn holder_ids(db: State, division: Division, lift: Lift) -> List<Text> {
  claim if db.is_valid() {
    every id: Text { result.has(id) == is_record(db, division, lift, id) }
  }

  holders(db, division, lift).map(mark => mark.claim_id)
}

fn move_recalls(
  edit recalls: store.Table<RecallKey, Recall>,
  group: AgeGroup,
  lift: Lift,
  held: [Text],
  still_held: [Text],
  now: Moment,
) {
  claim every id: Text {
    recalls.row((id, group.name, lift.name))
      == if still_held.has(id) {
        none
      } else if held.has(id) {
        Recall { claim_id: id, group, lift, since: now }
      } else {
        (old recalls).row((id, group.name, lift.name))
      }
  }

  claim every key: RecallKey {
    (key.1 == group.name and key.2 == lift.name) or recalls.row(key) == (old recalls).row(key)
  }

  for claim_id in still_held { recalls.remove((claim_id, group.name, lift.name)) }
  for claim_id in held {
    if still_held.has(claim_id) { continue }
    recalls.put((claim_id, group.name, lift.name), Recall { claim_id, group, lift, since: now })
  }
}
