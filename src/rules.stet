// The tests that `State.rules` and `State.invariants` make of each change, in the order that
// they're listed there. Some open other people's claims, so main.stet lets nothing else call those.
import server/private_rows
import server/saved_state { Tx }
import ../share/card { Lift }
import ./book
import ./names { is_acceptable, unacceptable_field }
import ./roles { is_secretary }
import ./rows { Claim, Lifted, Recall, sample_owner }
import ./sample
import ./state { State }

pub fn may_set_names(before: State, after: State, tx: Tx) -> Bool {
  is_secretary(tx.role)
    or after.names.all_changes(before.names, (member_id, _, _) => member_id == tx.user_id)
}

pub fn keeps_owners(before: State, after: State) -> Bool {
  after.claims.all_changes(before.claims, (_, old_row, new_row) => {
    old_row is none or new_row is none or old_row?.owner == new_row?.owner
  })
}

pub fn may_change_claims(before: State, after: State, tx: Tx) -> Bool {
  by_secretary = is_secretary(tx.role)
  after.claims.all_changes(before.claims, (_, old_row, new_row) => {
    owner = old_row?.owner else new_row?.owner else return true
    is_added_or_removed = old_row is none or new_row is none
    if owner == sample_owner and by_secretary and is_added_or_removed { return true }
    reader = private_rows.read_as(owner)
    (was, now) = (old_row?.read(reader), new_row?.read(reader))
    (owner == tx.user_id and is_claimants_change(was, now, tx.now))
      or (by_secretary and is_decision(was, now, tx.user_id, tx.now))
      or (by_secretary and is_clearing(was, now) and tx.members.get(owner)?.disabled == true)
  })
}

// A claimant sends, corrects or takes back a claim that has never been approved. The lift has to
// have happened, at a possible age, and the secretary's decisions stay as they were. The time of
// sending settles a same-day tie, so a new card is stamped with the present, and an unchanged one
// keeps its stamp.
pub fn is_claimants_change(was: read Claim?, now: read Claim?, time_now: Moment) -> Bool {
  if was is some(earlier) and earlier.status.was_ever_approved() { return false }
  sent = now else return true
  stamp = if was is some(earlier) and earlier.card == sent.card {
    earlier.sent_at
  } else {
    time_now
  }

  sent.status is :waiting
    and sent.sent_at == stamp
    and sent.card.has_happened(time_now)
    and sent.card.has_possible_age()
    and sent.decisions == (was?.decisions else [])
}

// A decision changes the status, and nothing that the claimant sent. It adds one entry to the end
// of the claim's decisions, which says truly what was decided, by whom and when.
pub fn is_decision(
  was: read Claim?,
  now: read Claim?,
  secretary_id: Str,
  time_now: Moment,
) -> Bool {
  earlier = was else return false
  decided = now else return false
  entry = decided.decisions.last() else return false
  earlier.status.may_become(decided.status)
    and decided.card == earlier.card
    and decided.sent_at == earlier.sent_at
    and decided.decisions[..decided.decisions.size - 1] == earlier.decisions
    and entry.status == decided.status
    and entry.by == secretary_id
    and entry.at == time_now
    and (entry.status is :approved or not entry.reason.is_blank())
}

// A claim that has never been approved is deleted whole.
fn is_clearing(was: read Claim?, now: read Claim?) -> Bool {
  was is some(earlier) and not earlier.status.was_ever_approved() and now is none
}

// Anyone may join, so one account mustn't be able to bury the desk. A rule's message has to be a
// literal, so the limit is written there, and read out of it when the program is built.
pub const no_room: Literal =
  "You have 200 claims that are waiting or declined. Take one back, or wait until one is approved."

const most_unapproved = no_room.words().list().filter_map(word => word.to_int())[0]

// Only a new claim is tested, so someone who has more already can still correct or remove them.
pub fn has_room(before: State, after: State, tx: Tx) -> Bool {
  is_secretary(tx.role) or after.claims.all_changes(before.claims, (_, old_row, new_row) => {
    if old_row is not none { return true }
    owner = new_row?.owner else return true
    reader = private_rows.read_as(owner)
    own = after.claims.all_with_key(it => it.owner, owner).values()
    own.count(row => row.read(reader) is some(saved) and not saved.status.was_ever_approved())
      <= most_unapproved
  })
}

pub fn names_are_readable(before: State, after: State) -> Bool {
  accounts_are_readable = after.names.all_changes(before.names, (_, old_name, new_name) => {
    is_acceptable(new_name else return true, old_name)
  })

  cards_are_readable = after.claims.all_changes(before.claims, (_, old_row, new_row) => {
    reader = private_rows.read_as(new_row?.owner else return true)
    card = new_row?.read(reader)?.card else return false
    unacceptable_field(card, old_row?.read(reader)?.card) is none
  })

  accounts_are_readable and cards_are_readable
}

pub fn may_change_book(before: State, after: State, tx: Tx) -> Bool {
  is_unchanged = after.approved().all_changes(before.approved(), (_, _, _) => false)
    and after.recalls().all_changes(before.recalls(), (_, _, _) => false)
    and after.revisions().all_changes(before.revisions(), (_, _, _) => false)
  is_secretary(tx.role) or is_unchanged
}

// This isn't an invariant, since an older book that mixes the two has to open.
pub fn sample_is_apart(before: State, after: State) -> Bool {
  if not sample.is_loaded(after) { return true }
  (sample.is_loaded(before) or before.approved().size() == 0)
    and after.approved().all_changes(before.approved(), (id, _, lifted) => {
      lifted is none or after.claims.get(id)?.owner == sample_owner
    })
}

pub fn recalls_follow_book(before: State, after: State) -> Bool {
  after.approved().all_changes(before.approved(), (_, old_row, new_row) => {
    recalls_follow(before, after, old_row) and recalls_follow(before, after, new_row)
  })
}

// In each division of a lift that has changed, each record that's gone has a recall, and none that
// stands has one. The sample's claims take their recalls with them when they're removed.
fn recalls_follow(before: State, after: State, changed: Lifted?) -> Bool {
  lifted = changed else return true
  lifted.groups.all(group => Lift.all.all(lift => {
    division = lifted.division(group)
    standing = book.holders(after, division, lift)
    (book.holders(before, division, lift) + standing).all(mark => {
      is_cancelled = after.claims.has(mark.claim_id) and not standing.has(mark)
      after.recalls().has((mark.claim_id, group.name, lift.name)) == is_cancelled
    })
  }))
}

pub fn recalls_last(before: State, after: State) -> Bool {
  after.recalls().all_changes(before.recalls(), (_, old_recall, new_recall) => {
    is_recall_change(after, old_recall, new_recall)
  })
}

// A recall is only saved for a lift that isn't a record, and only dropped for one that is.
fn is_recall_change(after: State, was: Recall?, now: Recall?) -> Bool {
  recall = now else was else return true
  if not after.claims.has(recall.claim_id) { return now is none }
  book.holds_record(after, recall.claim_id, recall.group, recall.lift) == (now is none)
}

// The book has a row for a claim just while it's approved, and that row is what its card says.
pub fn agree(saved: read Claim?, lifted: Lifted?) -> Bool {
  if saved is some(found) and found.status is :approved {
    lifted == found.lifted()
  } else {
    lifted is none
  }
}
