// What the server saves, and the rules that it follows. Rows are held in memory, and each change is
// synced to a log on disk before the reply is sent.
import server/members
import server/private_rows { Private }
import server/saved_state
import server/store
import ./names { is_acceptable, unacceptable_field }
import ./roles { Role }
import ./rows {
  Claim, ClaimIndexes, DivisionKey, Lifted, LiftedIndexes, Recall, RecallKey, sample_owner,
}
import ./rules {
  agree, is_claimants_change, is_clearing, is_decision, is_recall_change, recalls_follow,
}
import ./sample

// A form shows the message that follows each `where`.
pub type UserName = Text
  where not it.is_blank() and it.char_count() <= 100, "Enter a name of up to 100 characters."

pub type State {
  // By user id. Show these to others, and not email addresses.
  pub names: store.Table<Text, UserName> = store.Table(),

  // By id. Each is owned by its claimant, and only access.stet and the rules can look inside.
  pub claims: store.Table<Text, Private<Claim>, store.InMemory, ClaimIndexes> = store.Table(),

  // A row for each approved claim, under the same id.
  approved: store.Table<Text, Lifted, store.InMemory, LiftedIndexes> = store.Table(),

  recalls: store.Table<RecallKey, Recall> = store.Table(),

  // How many decisions have changed each division's histories. The histories can't show a change
  // that has been undone, or who made one.
  revisions: store.Table<DivisionKey, Int> = store.Table(),
}

pub State is store.Tables { recalls as store.key_version(2, by: in_open) }

// Before there were age groups, a recall's key was just the claim's id and the lift's name.
fn in_open(old: (Text, Text)) -> RecallKey? { (old.0, "open", old.1) }

// The book's tables tell of claims that hold no record. So other modules have to come through
// these, and main.stet lists the exports that may.
pub fn State.approved(self) -> edit store.Table<Text, Lifted, store.InMemory, LiftedIndexes> {
  open_book()
  @approved
}

pub fn State.recalls(self) -> edit store.Table<RecallKey, Recall> {
  open_book()
  @recalls
}

pub fn State.revisions(self) -> edit store.Table<DivisionKey, Int> {
  open_book()
  @revisions
}

// This is only here for that claim to name, since it can't name a function that returns a place.
fn open_book() {}

// Anyone may join, so one account mustn't be able to bury the desk. The rule's message gives this
// number too.
const most_unapproved = 200

pub const database = saved_state.Database<State>.new()

// Users sign in with an email address that they've shown is theirs. Their session is in a cookie.
pub const store_options: saved_state.Options = saved_state.Options {
  members: members.Options {
    token_transport: :cookie,
    names: :confirmed_emails,
    // So that a secretary who leaves can be removed by the next one.
    top_role: Role.secretary.rank(),
  },
}

pub State is saved_state.Stored {
  keeps_members = true
  keeps_jobs = true
  staff_role = Role.secretary.rank()  // The lowest rank for an export that takes `Staff`.

  // This runs after every change, whichever mutation, job or sign-up made it. If a rule is broken,
  // nothing is saved. state.tests breaks each on purpose.
  fn rules(before: State, after: State, edit tx: saved_state.Tx) {
    State { names, claims, approved, recalls, revisions } = after

    by_secretary = roles.is_secretary(tx.role)

    only_own_name = names.all_changes(before.names, (member_id, _, _) => member_id == tx.user_id)
    tx.guard_rule("only a secretary sets someone else's name", only_own_name or by_secretary)

    same_owners = claims.all_changes(before.claims, (_, old_row, new_row) => {
      old_row is none or new_row is none or old_row?.owner == new_row?.owner
    })

    kept_owners = tx.keeps_rule("a claim never changes hands", same_owners)
    proved require kept_owners

    in_good_hands = claims.all_changes(before.claims, (_, old_row, new_row) => {
      owner = old_row?.owner else new_row?.owner else return true
      is_added_or_removed = old_row is none or new_row is none
      if owner == sample_owner and by_secretary and is_added_or_removed { return true }
      reader = private_rows.read_as(owner)
      (was, now) = (old_row?.read(reader), new_row?.read(reader))
      (owner == tx.user_id and is_claimants_change(was, now, tx.now))
        or (by_secretary and is_decision(was, now, tx.user_id, tx.now))
        or (by_secretary and is_clearing(was, now) and tx.members.get(owner)?.disabled == true)
    })

    kept_in_good_hands = tx.keeps_rule(
      "only its claimant changes a card, until it's approved, and only a secretary decides or clears",
      in_good_hands,
    )
    proved require kept_in_good_hands

    // Only a new claim is tested, so someone who has more already can still correct or remove them.
    has_room = by_secretary or claims.all_changes(before.claims, (_, old_row, new_row) => {
      if old_row is not none { return true }
      owner = new_row?.owner else return true
      reader = private_rows.read_as(owner)
      own = claims.all_with_key(it => it.owner, owner).values()
      own.count(row => row.read(reader) is some(saved) and not saved.status.was_ever_approved())
        <= most_unapproved
    })

    tx.guard_rule(
      "a member has a limited number of unapproved claims",
      has_room,
      message: "You have 200 claims that are waiting or declined. Take one back, or wait until one is approved.",
    )

    accounts_are_readable = names.all_changes(before.names, (_, old_name, new_name) => {
      is_acceptable(new_name else return true, old_name)
    })

    cards_are_readable = claims.all_changes(before.claims, (_, old_row, new_row) => {
      reader = private_rows.read_as(new_row?.owner else return true)
      card = new_row?.read(reader)?.card else return false
      unacceptable_field(card, old_row?.read(reader)?.card) is none
    })

    tx.guard_rule("a new or changed name is readable", accounts_are_readable and cards_are_readable)

    book_is_unchanged = approved.all_changes(before.approved, (_, _, _) => false)
      and recalls.all_changes(before.recalls, (_, _, _) => false)
      and revisions.all_changes(before.revisions, (_, _, _) => false)
    kept_book =
      tx.keeps_rule("only a secretary changes the records", by_secretary or book_is_unchanged)
    proved require kept_book

    // This isn't an invariant, since an older book that mixes the two has to open.
    sample_stays_apart = not sample.is_loaded(after)
      or ((sample.is_loaded(before) or before.approved.size() == 0)
        and approved.all_changes(before.approved, (id, _, lifted) => {
          lifted is none or claims.get(id)?.owner == sample_owner
        }))

    kept_apart = tx.keeps_rule("no real lift joins the sample's in the book", sample_stays_apart)
    proved require kept_apart

    // The harm that this prevents: a real lift never has an invented one to compete with.
    if not tx.skips_proof {
      proved require if before.is_valid() and before.is_unmixed() { after.is_unmixed() }
    }

    recalls_follow_the_book = approved.all_changes(before.approved, (_, old_row, new_row) => {
      recalls_follow(before, after, old_row) and recalls_follow(before, after, new_row)
    })

    tx.guard_rule("just the cancelled records are recalled", recalls_follow_the_book)

    only_cancelled = recalls.all_changes(before.recalls, (_, old_recall, new_recall) => {
      is_recall_change(after, old_recall, new_recall)
    })

    tx.guard_rule("a recall lasts just while its record is cancelled", only_cancelled)
  }

  fn invariants(before: State, after: State, edit checks: saved_state.Checks) {
    State { claims, approved, .. } = after

    each_claim_counts = claims.all_changes(before.claims, (id, _, row) => {
      stored = row else return not approved.has(id)
      agree(stored.read(private_rows.read_as(stored.owner)), approved.get(id))
    })

    only_claims_count = approved.all_changes(before.approved, (id, _, lifted) => {
      stored = claims.get(id) else return lifted is none
      agree(stored.read(private_rows.read_as(stored.owner)), lifted)
    })

    kept_agreement = checks.keeps_rule(
      "the book has just the approved claims, as their cards say",
      each_claim_counts and only_claims_count,
    )
    proved require kept_agreement

    // Each test covers the ids whose rows have changed in one table, and the rest agreed already.
    prove every id: Text {
      if checks.have_passed() and not identical(claims.row(id), before.claims.row(id)) {
        after.agrees_at(id)
      }
    }

    // The same for the other table.
    prove every id: Text {
      if checks.have_passed() and not identical(approved.row(id), before.approved.row(id)) {
        after.agrees_at(id)
      }
    }

    proved require if before.is_valid() and checks.have_passed() { after.is_valid() }
  }
}

// The claim that's saved under an id, whoever it belongs to.
pub spec fn State.claim_at(self, id: Str) -> Claim? {
  stored = try @claims.row(id)
  copy try stored.read(private_rows.read_as(stored.owner))
}

pub spec fn State.differs_only_in_recalls(self, other: State) -> Bool {
  identical(self, State { ..other, recalls: @recalls })
}

// What the invariant tests for one id.
pub spec fn State.agrees_at(self, id: Str) -> Bool {
  stored = @claims.row(id) else return @approved.row(id) is none
  agree(stored.read(private_rows.read_as(stored.owner)), @approved.row(id))
}

// True of every State that the server saves or starts on, so the claims about replies assume it.
pub spec fn State.is_valid(self) -> Bool {
  every id: Text { @agrees_at(id) }
}

pub proof fn new_state_is_valid() { claim State {}.is_valid() }

// Whether the book has no invented claim, or else no real one that's approved.
pub spec fn State.is_unmixed(self) -> Bool {
  (every id: Text { @claims.row(id)?.owner != sample_owner }) or every id: Text {
    @approved.row(id) is none or @claims.row(id)?.owner == sample_owner
  }
}

pub proof fn new_state_is_unmixed() { claim State {}.is_unmixed() }
