// The secretary's desk, where she checks claims and decides them.
import calls { Seen }
import time
import server/backend { Staff, Tx }
import server/private_rows { Private }
import ../share/card { BirthYear, Lift }
import ../share/cases { Case, Version }
import ../share/groups { Division }
import ../share/status { Reason, Status }
import ./access { Filed }
import ./certificates
import ./meaning
import ./outcomes { has_due_recalls, is_foretold, is_restored }
import ./previews
import ./revisions
import ./rows { Claim, Decision }
import ./rules
import ./sample
import ./state { State }
import ./warnings { gives_other_year, is_duplicate, is_rival }

pub fn version_of(db: State, saved: Claim) -> Version {
  Version {
    sent_at: saved.sent_at,
    decision_count: saved.decisions.size,
    revision: revisions.sum_for(db, saved.card),
  }
}

fn case_for(db: State, filed: Filed) -> Case {
  Case {
    id: filed.id,
    card: filed.saved.card,
    status: filed.saved.status,
    version: version_of(db, filed.saved),
    stakes: previews.stakes(db, filed.id, filed.saved),
  }
}

pub data Related {
  key id: Text,
  lifter: Text,
  date: time.Date,
  birth_year: BirthYear?,
  status: Status,
}

// `duplicates` are the lifter's other claims for that day, and `other_years` are those of any day
// that give another year of birth. `rivals` are waiting claims that would cancel a record that this
// one sets.
pub data Review {
  case: Case,
  duplicates: List<Related>,
  other_years: List<Related>,
  rivals: List<Related>,
  next_waiting: Text?,
  is_held_up_by_sample: Bool,
}

export query review(secretary: Staff, db: State, id: Text) -> Review {
  filed = access.for_secretary(db, secretary, id)
  case = case_for(db, filed)
  everything = access.all_claims(db, secretary)
  position = everything.find_where(it => it.id == id) else panic("the claim has just been found")

  // These start after this claim and wrap around, so that Next visits each waiting claim in turn.
  others = everything[position + 1..] + everything[..position]
  waiting = others.filter(it => it.saved.status is :waiting)

  Review {
    duplicates: others.filter(it => is_duplicate(it.saved.card, case.card)).map(related),
    other_years: others.filter(it => gives_other_year(it.saved.card, case.card)).map(related),
    rivals: waiting.filter(it => is_rival(it, filed, case.stakes)).map(related),
    next_waiting: waiting.first()?.id,
    is_held_up_by_sample: case.status.may_become(:approved) and sample.holds_up(db, filed.owner),
    case,
  }
}

fn related(filed: Filed) -> Related {
  Related {
    id: filed.id,
    lifter: filed.saved.card.lifter,
    date: filed.saved.card.date,
    birth_year: filed.saved.card.birth_year,
    status: filed.saved.status,
  }
}

// A claim that sets no record can be approved too. Otherwise the history that's left after a
// withdrawal would depend on which claim she had come to first.
export mutation approve(secretary: Staff, edit db: State, edit tx: Tx, seen: Seen<Case>) {
  spec case = seen.value

  // The records change just as her screen said, however old that was.
  claim if succeeds and (old db).is_valid() {
    is_foretold(case.stakes, case.card, old db, db, case.id)
  }

  claim if succeeds and (old db).is_valid() {
    has_due_recalls(old db, db, case.card.weight_class(), tx.now)
  }

  claim if succeeds { is_decided(old db, db, case, :approved, "") }

  // This comes first, so that a screen from before the sample was loaded is told the real reason.
  if sample.holds_up(db, access.for_secretary(db, secretary, seen.value.id).owner) {
    fail calls.invalid(
      "Remove the sample, on the secretary's desk, before you approve a real claim."
    )
  }

  decide(edit db, tx, unchanged(db, secretary, seen), :approved, "")
}

export mutation decline(
  secretary: Staff,
  edit db: State,
  edit tx: Tx,
  seen: Seen<Case>,
  reason: Reason,
) {
  claim if succeeds { is_decided(old db, db, seen.value, :declined, reason) }

  // Declining changes no record.
  claim if succeeds {
    every id: Text {
      meaning.approved_card(db, id) == meaning.approved_card(old db, id)
    }
  }

  decide(edit db, tx, unchanged(db, secretary, seen), :declined, reason)
}

export mutation withdraw(
  secretary: Staff,
  edit db: State,
  edit tx: Tx,
  seen: Seen<Case>,
  reason: Reason,
) {
  spec case = seen.value

  // The same as for an approval, with the two books the other way round.
  claim if succeeds and (old db).is_valid() {
    is_foretold(case.stakes, case.card, db, old db, case.id)
  }

  claim if succeeds and (old db).is_valid() {
    has_due_recalls(old db, db, case.card.weight_class(), tx.now)
  }

  claim if succeeds { is_decided(old db, db, case, :withdrawn, reason) }
  claim if succeeds {
    every division: Division {
      every lift: Lift { is_restored(old db, db, division, lift, case.id) }
    }
  } by {
    outcomes.withdrawing_restores(old db, db, division, lift, case.id)
  }

  decide(edit db, tx, unchanged(db, secretary, seen), :withdrawn, reason)
}

// Whether the card that she saw now has this status, with her reason, and no other claim has
// changed.
spec fn is_decided(before: State, after: State, case: Case, status: Status, reason: Str) -> Bool {
  decided = after.claim_at(case.id) else return false
  after.claims.differs_only_at(before.claims, case.id)
    and decided.card == case.card
    and decided.status == status
    and decided.decisions.last()?.reason == reason
}

fn unchanged(db: State, secretary: Staff, seen: Seen<Case>) -> Filed {
  spec case = seen.value
  claim if succeeds {
    result.id == case.id
      and db.claim_at(case.id) == result.saved
      and result.saved.card == case.card
      and case.stakes == previews.stakes(db, result.id, result.saved)
  }

  filed = access.for_secretary(db, secretary, seen.value.id)
  seen.check_unchanged(
    case_for(db, filed),
    message: "This claim or its records have changed since you looked. Check it again before you decide.",
  )

  filed
}

// The proofs of `State.rules` go by these claims, and are slow or fail without them.
fn decide(edit db: State, tx: Tx, filed: Filed, status: Status, reason: Str) {
  proved require status is :approved or not reason.is_blank()
  claim if succeeds {
    db.claims.differs_only_at((old db).claims, filed.id)
      and db.approved().differs_only_at((old db).approved(), filed.id)
      and db.agrees_at(filed.id)
  }

  claim if succeeds {
    db.claims.row(filed.id)?.owner == filed.owner
      and rules.is_decision(filed.saved, db.claim_at(filed.id), tx.user_id, tx.now)
  }

  claim if succeeds {
    db.claim_at(filed.id) is some(decided)
      and decided.status == status
      and decided.decisions.last()?.reason == reason
  }

  claim if succeeds { outcomes.is_alike_but_for(db, old db, filed.id) }
  claim if succeeds and (old db).is_valid() {
    has_due_recalls(old db, db, filed.saved.card.weight_class(), tx.now)
  }

  Filed { id, owner, saved } = filed
  if not saved.status.may_become(status) {
    fail calls.invalid("That can't be done to a claim that's {saved.status.name}.")
  }

  before = copy db
  decided = saved.with_decision(Decision { status, by: tx.user_id, at: tx.now, reason })
  db.claims.put(id, Private(owner, decided))
  if status is :approved {
    db.approved().put(id, decided.lifted())
  } else {
    db.approved().remove(id)
  }

  revisions.count_decision(edit db, before, id, saved.card)
  certificates.update_recalls(edit db, before, saved.card.weight_class(), tx.now)
}
