// A sample record book, which a secretary can load to try the app, and remove again.
import calls
import server/backend { Staff, Tx }
import server/private_rows { Private }
import ../share/card { Card }
import ../share/classes { WeightClass }
import ./certificates
import ./rows { Claim, Decision, sample_owner }
import ./sample_cards
import ./state { State }

pub fn is_loaded(db: State) -> Bool {
  claim result == any id: Text { db.claims.row(id)?.owner == sample_owner }

  db.claims.count_by(it => it.owner, sample_owner) > 0
}

// In a book that's in use, invented lifts would cancel real records.
pub fn may_load(db: State) -> Bool { db.approved().size() == 0 and not is_loaded(db) }

// For the same reason, a real claim can't be approved until the sample has gone.
pub fn holds_up(db: State, owner: Str) -> Bool { owner != sample_owner and is_loaded(db) }

export mutation load(_: Staff, edit db: State, edit tx: Tx) {
  if not may_load(db) {
    fail calls.invalid("The sample can only be loaded into an empty record book.")
  }

  results = WeightClass.all.flat_map(class => sample_cards.results(class))
  claims = results.map(card => approved_claim(card, tx)) + waiting_claims(tx.now)
  prefix = tx.new_id()
  add_all(edit db, prefix, claims)

  // This one is approved after the records that it cancels, so that there's a recall to look at.
  before = copy db
  upset = sample_cards.late_and_approved()
  add_all(edit db, "{prefix}-late", [approved_claim(upset, tx)])
  certificates.update_recalls(edit db, before, upset.weight_class(), tx.now)
}

fn approved_claim(card: Card, tx: Tx) -> Claim {
  approval = Decision { status: :approved, by: tx.user_id, at: tx.now, reason: "" }
  Claim { card, sent_at: card.date.start_of_day() + 500h, status: :approved, decisions: [approval] }
}

fn waiting_claims(now: Moment) -> List<Claim> {
  var waiting = List<Claim>()
  for position, card in sample_cards.late_and_waiting() {
    waiting.push(Claim { card, sent_at: now - 50h * (position + 1) })
  }

  waiting
}

// The claims below tell the proofs of `State.rules` that these loops touch only the sample's rows.
spec fn is_same(before: State, after: State, id: Str) -> Bool {
  identical(after.claims.row(id), before.claims.row(id))
    and identical(after.approved().row(id), before.approved().row(id))
}

spec fn is_same_or_added(before: State, after: State, id: Str) -> Bool {
  is_same(before, after, id)
    or (before.claims.row(id) is none
      and after.claims.row(id)?.owner == sample_owner
      and after.agrees_at(id))
}

fn add_all(edit db: State, prefix: Str, claims: [Claim]) {
  claim every id: Text { is_same_or_added(old db, db, id) }

  for number, saved in claims {
    invariant every id: Text { is_same_or_added(old db, db, id) }

    new_id = "{prefix}-{number}"
    if db.approved().has(new_id) { panic("a new id isn't in the book") }
    db.claims.insert(new_id, Private(sample_owner, saved))
    if saved.status is :approved { db.approved().insert(new_id, saved.lifted()) }
  }
}

// In an older book that mixes the two, any real record that the sample had displaced is restored.
export mutation remove(_: Staff, edit db: State, edit tx: Tx) {
  before = copy db
  remove_claims(edit db)
  for class in WeightClass.all { certificates.update_recalls(edit db, before, class, tx.now) }

  for key in db.recalls().all().keys() {
    if not db.claims.has(key.0) { db.recalls().remove(key) }
  }
}

spec fn is_same_or_removed(before: State, after: State, id: Str) -> Bool {
  is_same(before, after, id)
    or (before.claims.row(id)?.owner == sample_owner
      and after.claims.row(id) is none
      and after.approved().row(id) is none)
}

fn remove_claims(edit db: State) {
  claim every id: Text { is_same_or_removed(old db, db, id) }

  for sample_id in db.claims.all_with_key(it => it.owner, sample_owner).keys() {
    db.claims.remove(sample_id)
    db.approved().remove(sample_id)
  }
}
