// What a lifter or a coach does with their claims.
import calls
import codec
import server/backend { After, Tx, User }
import server/private_rows { Private }
import ../share/card { Card }
import ./state { Claim, State }

// Returns the new claim's id. That's random, since one from `tx.new_id` would let a claimant count
// other people's undecided claims.
export mutation send(_user: User, card: Card) -> After<NewClaim, Text> {
  After(NewClaim { id: codec.hex(Random.bytes(12)), card })
}

data NewClaim { id: Text, card: Card }

NewClaim is backend.Change {
  fn save(self, user: User, edit db: State, edit tx: Tx) -> Text {
    check_card(@card, tx.now)
    if db.approved.has(@id) { panic("a new id isn't in the book") }
    db.claims.insert(@id, Private(user.id, Claim { card: @card, sent_at: tx.now }))
    @id
  }
}

fn check_card(card: Card, now: Moment) {
  if not card.has_happened(now) {
    fail calls.invalid("That day hasn't come yet.", field: "date")
  }

  if card.snatch.best() is none and card.clean_and_jerk.best() is none {
    fail calls.invalid("All six attempts are marked as missed, so there's nothing to claim.")
  }
}
