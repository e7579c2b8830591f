// The tests that `State.rules` and `State.invariants` make of each change.
import ../share/card { Lift }
import ./book
import ./rows { Claim, Lifted, Recall }
import ./state { State }

// A claimant sends, corrects or takes back a claim that has never been approved. The lift has to
// have happened, at a possible age, and the secretary's decisions stay as they were. The time of
// sending settles a same-day tie, so a new card is stamped with the present, and an unchanged one
// keeps its stamp.
pub fn is_claimants_change(was: read Claim?, now: read Claim?, time_now: Moment) -> Bool {
  if was is some(earlier) and earlier.status.was_ever_approved() { return false }
  sent = now else return true
  stamp = if was is some(earlier) and earlier.card == sent.card {
    earlier.sent_at
  } else {
    time_now
  }

  sent.status is :waiting
    and sent.sent_at == stamp
    and sent.card.has_happened(time_now)
    and sent.card.has_possible_age()
    and sent.decisions == (was?.decisions else [])
}

// A decision changes the status, and nothing that the claimant sent. It adds one entry to the end
// of the claim's decisions, which says truly what was decided, by whom and when.
pub fn is_decision(
  was: read Claim?,
  now: read Claim?,
  secretary_id: Str,
  time_now: Moment,
) -> Bool {
  earlier = was else return false
  decided = now else return false
  entry = decided.decisions.last() else return false
  earlier.status.may_become(decided.status)
    and decided.card == earlier.card
    and decided.sent_at == earlier.sent_at
    and decided.decisions[..decided.decisions.size - 1] == earlier.decisions
    and entry.status == decided.status
    and entry.by == secretary_id
    and entry.at == time_now
    and (entry.status is :approved or not entry.reason.is_blank())
}

// A claim that has never been approved is deleted whole.
pub fn is_clearing(was: read Claim?, now: read Claim?) -> Bool {
  was is some(earlier) and not earlier.status.was_ever_approved() and now is none
}

// The book has a row for a claim just while it's approved, and that row is what its card says.
pub fn agree(saved: read Claim?, lifted: Lifted?) -> Bool {
  if saved is some(found) and found.status is :approved {
    lifted == found.lifted()
  } else {
    lifted is none
  }
}

// In each division of a lift that has changed, each record that's gone has a recall, and none that
// stands has one. The sample's claims take their recalls with them when they're removed.
pub fn recalls_follow(before: State, after: State, changed: Lifted?) -> Bool {
  lifted = changed else return true
  lifted.groups.all(group => Lift.all.all(lift => {
    division = lifted.division(group)
    standing = book.holders(after, division, lift)
    (book.holders(before, division, lift) + standing).all(mark => {
      is_cancelled = after.claims.has(mark.claim_id) and not standing.has(mark)
      after.recalls().has((mark.claim_id, group.name, lift.name)) == is_cancelled
    })
  }))
}

// A recall is only saved for a lift that isn't a record, and only dropped for one that is.
pub fn is_recall_change(after: State, was: Recall?, now: Recall?) -> Bool {
  recall = now else was else return true
  if not after.claims.has(recall.claim_id) { return now is none }
  book.holds_record(after, recall.claim_id, recall.group, recall.lift) == (now is none)
}
