// Who may see which claim. A saved claim is private, and `read` is the only way to look inside.
import calls
import server/backend { Staff, User }
import server/private_rows { Private }
import ./roles
import ./rows { Claim }
import ./state { State }

// Returns none unless the claim is this person's own, or they're a secretary. It believes who
// it's told is asking, so other modules have to come through a function that takes a User or Staff.
fn read(user_id: Str, rank: Int, stored: Private<Claim>) -> read Claim? {
  from stored

  claim (result is not none) == (stored.owner == user_id or rank >= 5)

  stored.read(private_rows.read_as(if roles.is_secretary(rank) { stored.owner } else { user_id }))
}

// A claim, with the id that it's saved under and its claimant's.
pub data Filed { id: Text, owner: Text, saved: Claim }

fn find(db: State, user_id: Str, rank: Int, id: Str) -> Filed? {
  stored = try db.claims.get(id)
  Filed { id, owner: stored.owner, saved: try read(user_id, rank, stored) }
}

// A stranger is told the same whether or not the claim exists.
pub fn to_see(db: State, user: User, id: Str) -> Filed {
  claim succeeds
    == (db.claims.row(id) is some(stored) and (stored.owner == user.id or user.role >= 5))

  find(db, user.id, user.role, id) else fail calls.not_found("There's no such claim.")
}

// In the order of their ids.
pub fn own_claims(db: State, user: User) -> List<Filed> {
  claim every filed in result {
    db.claims.row(filed.id)?.owner == user.id
      and filed.owner == user.id
      and db.claim_at(filed.id) == filed.saved
  }

  claim every id: Text {
    if db.claims.row(id)?.owner == user.id and db.claim_at(id) is some(saved) {
      result.has(Filed { id, owner: user.id, saved })
    }
  }

  claim result.strictly_sorted(is_filed_before)

  ids_of(db, user.id)
    .map(id => find(db, user.id, user.role, id) else panic("a claimant can open their claim"))
}

pub spec fn is_filed_before(filed: Filed, other: Filed) -> Bool { filed.id < other.id }

fn ids_of(db: State, owner: Str) -> List<Text> {
  claim every id: Text { result.has(id) == (db.claims.row(id)?.owner == owner) }
  claim result.strictly_sorted((id, next) => id < next)

  db.claims.all_with_key(it => it.owner, owner).keys()
}

// Returns why `user` may not correct this claim or take it back, or none if they may.
pub fn change_refusal(user: User, filed: Filed) -> Str? {
  if filed.owner != user.id { return "Only its claimant can change a claim." }
  if filed.saved.status.was_ever_approved() {
    return "The secretary has approved this claim, so it can no longer be changed."
  }

  none
}

pub fn to_change(db: State, user: User, id: Str) -> Filed {
  filed = to_see(db, user, id)
  if change_refusal(user, filed) is some(reason) { fail calls.forbidden(reason) }
  filed
}

pub fn for_secretary(db: State, secretary: Staff, id: Str) -> Filed {
  find(db, secretary.id, secretary.role, id)
    else fail calls.not_found("There's no such claim. Its claimant may have taken it back.")
}

// The oldest lift comes first.
pub fn all_claims(db: State, secretary: Staff) -> List<Filed> {
  claims = db.claims.all().keys().filter_map(id => find(db, secretary.id, secretary.role, id))
  claims.sorted_by(it => (it.saved.card.date, it.saved.sent_at))
}

// The ids of one account's waiting and declined claims.
pub fn unapproved_ids(db: State, secretary: Staff, owner: Str) -> List<Text> {
  claim every id: Text {
    result.has(id)
      == (db.claims.row(id)?.owner == owner
        and db.claim_at(id)?.status is some(:waiting | :declined))
  }

  ids_of(db, owner).filter(id => {
    filed = find(db, secretary.id, secretary.role, id) else panic("a secretary can open any claim")
    not filed.saved.status.was_ever_approved()
  })
}
