// A division's revision counts the decisions that have changed its histories. A decision is refused
// if it has moved since the secretary looked, even though the histories may be as they were.
import server/store
import ../share/card { Card, Lift }
import ./book { holds_record }
import ./rows { DivisionKey, key_of }
import ./state { State }

// The sum of the revisions of a card's divisions.
pub fn sum_for(db: State, card: Card) -> Int {
  card.divisions().sum(division => db.revisions().get(key_of(division)) else 0)
}

// Counts a decision in each division whose histories it has changed since `before`. Those are the
// ones in which the claim itself has gained or lost a record.
pub fn count_decision(edit db: State, before: State, id: Str, card: Card) {
  changed = card.divisions().filter(division => Lift.all.any(lift => {
    holds_record(before, id, division.group, lift) != holds_record(db, id, division.group, lift)
  }))

  add_one(edit db.revisions(), changed.map(key_of))
}

fn add_one(edit counts: store.Table<DivisionKey, Int>, keys: [DivisionKey]) {
  for key in keys { counts.put(key, (counts.get(key) else 0) + 1) }
}
