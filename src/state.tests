// These tests break each rule in `State.rules` on purpose. The mutations never do, so nothing else
// would notice if a rule were weakened or removed. The same works for a rule that you add.
import ../share/card { card_for }

fn claim_by(owner: Str) -> Private<Claim> {
  Private(owner, Claim { card: card_for("Ann", "2025-05-10", 80), sent_at: Moment.epoch() })
}

// Returns whether the rules let `user_id` make this edit, starting from a State in which Ann has
// one claim.
fn is_allowed(user_id: Str, role: Int = 0, make_edit: fn(edit State)) -> Bool {
  var before = State {}
  before.claims.insert("1", claim_by("ann"))
  var after = copy before, tx = saved_state.fake_tx(user_id, Moment.epoch(), role)
  make_edit(edit after)
  saved_state.run_rules(before, after, edit tx)
  tx.broken_rule is none  // It's an Error, whose text() is the rule's message, or else its name.
}

test "only a secretary sets someone else's name" {
  expect is_allowed("ann", current => current.names.put("ann", "Ann"))
  expect not is_allowed("bo", current => current.names.put("ann", "Ann"))
  expect is_allowed("bo", Role.secretary.rank(), current => current.names.put("ann", "Ann"))
}

test "nobody sends a claim in someone else's name" {
  expect is_allowed("ann", current => current.claims.put("2", claim_by("ann")))
  expect not is_allowed("bo", current => current.claims.put("2", claim_by("ann")))
}
