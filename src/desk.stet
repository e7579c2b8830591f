// The secretary's desk, where she checks claims and decides them.
import calls { Seen }
import server/backend { Staff, Tx }
import server/private_rows { Private }
import ../share/card { Card }
import ../share/status { Reason, Status }
import ../share/steps { Stake }
import ./access { Filed }
import ./book
import ./state { Claim, Decision, State }

// All that a decision rests on. The page passes this back, and the decision is refused if the card,
// the status or any of the three histories has changed since she saw them.
pub data Case { id: Text, card: Card, status: Status, decision_count: Int, stakes: List<Stake> }

fn case_for(db: State, filed: Filed) -> Case {
  Case {
    id: filed.id,
    card: filed.saved.card,
    status: filed.saved.status,
    decision_count: filed.saved.decisions.size,
    stakes: book.stakes(db, filed.id, filed.saved),
  }
}

pub data Review { case: Case }

export query review(secretary: Staff, db: State, id: Text) -> Review {
  Review { case: case_for(db, access.for_secretary(db, secretary, id)) }
}

// A claim that sets no record can be approved too. Otherwise the history that's left after a
// withdrawal would depend on which claim she had come to first.
export mutation approve(secretary: Staff, edit db: State, edit tx: Tx, seen: Seen<Case>) {
  decide(edit db, tx, unchanged(db, secretary, seen), :approved, "")
}

export mutation decline(
  secretary: Staff,
  edit db: State,
  edit tx: Tx,
  seen: Seen<Case>,
  reason: Reason,
) {
  decide(edit db, tx, unchanged(db, secretary, seen), :declined, reason)
}

export mutation withdraw(
  secretary: Staff,
  edit db: State,
  edit tx: Tx,
  seen: Seen<Case>,
  reason: Reason,
) {
  decide(edit db, tx, unchanged(db, secretary, seen), :withdrawn, reason)
}

fn unchanged(db: State, secretary: Staff, seen: Seen<Case>) -> Filed {
  filed = access.for_secretary(db, secretary, seen.value.id)
  seen.check_unchanged(
    case_for(db, filed),
    message: "This claim or its records have changed since you looked. Check it again before you decide.",
  )

  filed
}

fn decide(edit db: State, tx: Tx, filed: Filed, status: Status, reason: Str) {
  Filed { id, owner, saved } = filed
  if not saved.status.may_become(status) {
    fail calls.invalid("That can't be done to a claim that's {saved.status.name}.")
  }

  before = copy db
  decision = Decision { status, by: tx.user_id, at: tx.now, reason }
  decided = Claim { ..saved, status, decisions: saved.decisions + [decision] }
  db.claims.put(id, Private(owner, decided))
  if status is :approved { db.approved.put(id, decided.lifted()) } else { db.approved.remove(id) }
  book.update_recalls(edit db, before, saved.card.weight_class(), tx.now)
}
