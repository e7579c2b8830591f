// Who may see which claim. A saved claim is private, and `read` is the only way to look inside.
import calls
import server/backend { Staff }
import server/private_rows { Private }
import ./roles
import ./state { Claim, State }

// Returns none unless the claim is this person's own, or they're a secretary.
pub fn read(user_id: Str, rank: Int, stored: Private<Claim>) -> read Claim? {
  from stored

  claim (result is not none) == (stored.owner == user_id or rank >= 5)

  stored.read(private_rows.read_as(if roles.is_secretary(rank) { stored.owner } else { user_id }))
}

// A claim, with the id that it's saved under and its claimant's.
pub data Filed { id: Text, owner: Text, saved: Claim }

pub fn for_secretary(db: State, secretary: Staff, id: Str) -> Filed {
  stored = db.claims.get(id)
    else fail calls.not_found("There's no such claim. Its claimant may have taken it back.")
  saved = read(secretary.id, secretary.role, stored) else fail calls.not_found()
  Filed { id, owner: stored.owner, saved }
}
