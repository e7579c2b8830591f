// Which certificates are valid, and which are recalled. recalls.stet lists those for the secretary.
import server/store
import ../share/card { Lift }
import ../share/classes { WeightClass }
import ../share/groups { AgeGroup, Division }
import ../share/status { Standing }
import ./book { Holders, are_holders }
import ./meaning { is_record, step_at }
import ./outcomes
import ./rows { Recall, RecallKey }
import ./state { State }

pub fn standing(
  db: State,
  held: Holders,
  claim_id: Str,
  division: Division,
  lift: Lift,
) -> Standing {
  proved require if db.is_valid() { held.are_of(db) }
  claim if db.is_valid() { result == meaning.standing_at(db, division, lift, claim_id) }

  if db.recalls().get((claim_id, division.group.name, lift.name)) is some(recall) {
    return if recall.is_returned { :returned } else { :recalled }
  }

  marks_held = held.of(division, lift)
  prove if db.is_valid() { are_holders(db, division, lift, marks_held) }
  position = marks_held.find_where(mark => mark.claim_id == claim_id) else return :no_record
  spec last = marks_held[marks_held.size - 1]
  prove if db.is_valid() {
    is_record(db, division, lift, last.claim_id)
      and step_at(db, lift, last.claim_id)?.kilos == last.kilos
  }

  prove if db.is_valid() {
    position == marks_held.size - 1 or marks_held[position].kilos < last.kilos
  }

  if position == marks_held.size - 1 { :current } else { :former }
}

// Recalls the certificate of each record in a class that has been cancelled since `before`, and
// calls off the recall of each that stands again.
pub fn update_recalls(edit db: State, before: State, class: WeightClass, now: Moment) {
  claim db.differs_only_in_recalls(old db)
  claim if before.is_valid()
      and (old db).is_valid()
      and identical((old db).recalls(), before.recalls()) {
    outcomes.has_due_recalls(before, db, class, now)
  }

  spec start = db
  for at, group in AgeGroup.all {
    invariant db.differs_only_in_recalls(start)
    invariant if before.is_valid()
        and start.is_valid()
        and identical(start.recalls(), before.recalls()) {
      every other: AgeGroup {
        every lift: Lift {
          every id: Text {
            db.recalls().row((id, other.name, lift.name))
              == if Int(other) < at {
                outcomes.due_recall(before, start, Division { class, group: other }, lift, id, now)
              } else {
                before.recalls().row((id, other.name, lift.name))
              }
          }
        }
      }
    }

    proof same_but_for_recalls(db, start)
    update_division(edit db, before, Division { class, group }, now)
  }

  proof same_but_for_recalls(db, start)
}

fn update_division(edit db: State, before: State, division: Division, now: Moment) {
  claim db.differs_only_in_recalls(old db)
  claim every key: RecallKey {
    key.1 == division.group.name or db.recalls().row(key) == (old db).recalls().row(key)
  }

  claim if before.is_valid() and (old db).is_valid() {
    every lift: Lift { is_updated(db, old db, before, division, lift, now) }
  }

  spec start = db
  for at, lift in Lift.all {
    invariant db.differs_only_in_recalls(start)
    invariant every key: RecallKey {
      (key.1 == division.group.name and Lift.all[..at].any(done => done.name == key.2))
        or db.recalls().row(key) == start.recalls().row(key)
    }

    invariant if before.is_valid() and start.is_valid() {
      every done: Lift {
        Int(done) >= at or is_updated(db, start, before, division, done, now)
      }
    }

    (held, still_held) = (holder_ids(before, division, lift), holder_ids(db, division, lift))
    proof same_but_for_recalls(db, start)
    move_recalls(edit db.recalls(), division.group, lift, held, still_held, now)
  }
}

fn holder_ids(db: State, division: Division, lift: Lift) -> List<Text> {
  claim if db.is_valid() {
    every id: Text { result.has(id) == is_record(db, division, lift, id) }
  }

  book.holders(db, division, lift).map(mark => mark.claim_id)
}

fn move_recalls(
  edit recalls: store.Table<RecallKey, Recall>,
  group: AgeGroup,
  lift: Lift,
  held: [Text],
  still_held: [Text],
  now: Moment,
) {
  claim every id: Text {
    recalls.row((id, group.name, lift.name))
      == if still_held.has(id) {
        none
      } else if held.has(id) {
        Recall { claim_id: id, group, lift, since: now }
      } else {
        (old recalls).row((id, group.name, lift.name))
      }
  }

  claim every key: RecallKey {
    (key.1 == group.name and key.2 == lift.name) or recalls.row(key) == (old recalls).row(key)
  }

  for claim_id in still_held { recalls.remove((claim_id, group.name, lift.name)) }
  for claim_id in held {
    if still_held.has(claim_id) { continue }
    recalls.put((claim_id, group.name, lift.name), Recall { claim_id, group, lift, since: now })
  }
}

// ## Steps for the proofs above

// Whether `db` has one record's recalls as `start` had them, but for the changes since `before`.
spec fn is_updated(
  db: State,
  start: State,
  before: State,
  division: Division,
  lift: Lift,
  now: Moment,
) -> Bool {
  every id: Text {
    db.recalls().row((id, division.group.name, lift.name))
      == if is_record(start, division, lift, id) {
        none
      } else if is_record(before, division, lift, id) {
        Recall { claim_id: id, group: division.group, lift, since: now }
      } else {
        start.recalls().row((id, division.group.name, lift.name))
      }
  }
}

proof fn same_but_for_recalls(db: State, start: State) {
  require db.differs_only_in_recalls(start)
  claim db.is_valid() == start.is_valid()
  claim every division: Division {
    every lift: Lift {
      every id: Text {
        is_record(db, division, lift, id) == is_record(start, division, lift, id)
      }
    }
  }
}
