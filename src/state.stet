// What the server saves, and the rules that it follows. Rows are held in memory, and each change is
// synced to a log on disk before the reply is sent.
import server/members
import server/private_rows { Private }
import server/saved_state
import server/store
import ./roles { Role }
import ./rows {
  Claim, ClaimIndexes, DivisionKey, Lifted, LiftedIndexes, Recall, RecallKey, sample_owner,
}
import ./rules {
  agree, has_room, keeps_owners, may_change_book, may_change_claims, may_set_names,
  names_are_readable, no_room, recalls_follow_book, recalls_last, sample_is_apart,
}

// A form shows the message that follows each `where`.
pub type UserName = Text
  where not it.is_blank() and it.char_count() <= 100, "Enter a name of up to 100 characters."

pub type State {
  // By user id. Show these to others, and not email addresses.
  pub names: store.Table<Text, UserName> = store.Table(),

  // By id. Each is owned by its claimant, and only access.stet and the rules can look inside.
  pub claims: store.Table<Text, Private<Claim>, store.InMemory, ClaimIndexes> = store.Table(),

  // A row for each approved claim, under the same id.
  approved: store.Table<Text, Lifted, store.InMemory, LiftedIndexes> = store.Table(),

  recalls: store.Table<RecallKey, Recall> = store.Table(),

  // How many decisions have changed each division's histories. The histories can't show a change
  // that has been undone, or who made one.
  revisions: store.Table<DivisionKey, Int> = store.Table(),
}

pub State is store.Tables { recalls as store.key_version(2, by: in_open) }

// Before there were age groups, a recall's key was just the claim's id and the lift's name.
fn in_open(old: (Text, Text)) -> RecallKey? { (old.0, "open", old.1) }

// The book's tables tell of claims that hold no record. So other modules have to come through
// these, and main.stet lists the exports that may.
pub fn State.approved(self) -> edit store.Table<Text, Lifted, store.InMemory, LiftedIndexes> {
  open_book()
  @approved
}

pub fn State.recalls(self) -> edit store.Table<RecallKey, Recall> {
  open_book()
  @recalls
}

pub fn State.revisions(self) -> edit store.Table<DivisionKey, Int> {
  open_book()
  @revisions
}

// This is only here for that claim to name, since it can't name a function that returns a place.
fn open_book() {}

pub const database = saved_state.Database<State>.new()

// Users sign in with an email address that they've shown is theirs. Their session is in a cookie.
pub const store_options: saved_state.Options = saved_state.Options {
  members: members.Options {
    token_transport: :cookie,
    names: :confirmed_emails,
    // So that a secretary who leaves can be removed by the next one.
    top_role: Role.secretary.rank(),
  },
}

pub State is saved_state.Stored {
  keeps_members = true
  keeps_jobs = true
  staff_role = Role.secretary.rank()  // The lowest rank for an export that takes `Staff`.

  // This runs after every change, whichever mutation, job or sign-up made it. If a rule is broken,
  // nothing is saved. rules.stet has the test of each, and state.tests breaks each on purpose.
  fn rules(before: State, after: State, edit tx: saved_state.Tx) {
    // A new table won't compile until it's listed here, so that you think about its rules.
    State { names: _, claims: _, approved: _, recalls: _, revisions: _ } = after

    tx.guard_rule("only a secretary sets someone else's name", may_set_names(before, after, tx))

    kept_owners = tx.keeps_rule("a claim never changes hands", keeps_owners(before, after))
    proved require kept_owners

    kept_in_good_hands = tx.keeps_rule(
      "only its claimant changes a card, until it's approved, and only a secretary decides or clears",
      may_change_claims(before, after, tx),
    )
    proved require kept_in_good_hands

    tx.guard_rule(
      "a member has a limited number of unapproved claims",
      has_room(before, after, tx),
      message: no_room,
    )

    tx.guard_rule("a new or changed name is readable", names_are_readable(before, after))

    kept_book =
      tx.keeps_rule("only a secretary changes the records", may_change_book(before, after, tx))
    proved require kept_book

    kept_apart =
      tx.keeps_rule("no real lift joins the sample's in the book", sample_is_apart(before, after))
    proved require kept_apart

    // The harm that this prevents: a real lift never has an invented one to compete with.
    if not tx.skips_proof {
      proved require if before.is_valid() and before.is_unmixed() { after.is_unmixed() }
    }

    tx.guard_rule("just the cancelled records are recalled", recalls_follow_book(before, after))

    tx.guard_rule("a recall lasts just while its record is cancelled", recalls_last(before, after))
  }

  fn invariants(before: State, after: State, edit checks: saved_state.Checks) {
    State { claims, approved, .. } = after

    each_claim_counts = claims.all_changes(before.claims, (id, _, row) => {
      stored = row else return not approved.has(id)
      agree(stored.read(private_rows.read_as(stored.owner)), approved.get(id))
    })

    only_claims_count = approved.all_changes(before.approved, (id, _, lifted) => {
      stored = claims.get(id) else return lifted is none
      agree(stored.read(private_rows.read_as(stored.owner)), lifted)
    })

    kept_agreement = checks.keeps_rule(
      "the book has just the approved claims, as their cards say",
      each_claim_counts and only_claims_count,
    )
    proved require kept_agreement

    // Each test covers the ids whose rows have changed in one table, and the rest agreed already.
    prove every id: Text {
      if checks.have_passed() and not identical(claims.row(id), before.claims.row(id)) {
        after.agrees_at(id)
      }
    }

    // The same for the other table.
    prove every id: Text {
      if checks.have_passed() and not identical(approved.row(id), before.approved.row(id)) {
        after.agrees_at(id)
      }
    }

    proved require if before.is_valid() and checks.have_passed() { after.is_valid() }
  }
}

// The claim that's saved under an id, whoever it belongs to.
pub spec fn State.claim_at(self, id: Str) -> Claim? {
  stored = try @claims.row(id)
  copy try stored.read(private_rows.read_as(stored.owner))
}

pub spec fn State.differs_only_in_recalls(self, other: State) -> Bool {
  identical(self, State { ..other, recalls: @recalls })
}

// What the invariant tests for one id.
pub spec fn State.agrees_at(self, id: Str) -> Bool {
  stored = @claims.row(id) else return @approved.row(id) is none
  agree(stored.read(private_rows.read_as(stored.owner)), @approved.row(id))
}

// True of every State that the server saves or starts on, so the claims about replies assume it.
pub spec fn State.is_valid(self) -> Bool {
  every id: Text { @agrees_at(id) }
}

pub proof fn new_state_is_valid() { claim State {}.is_valid() }

// Whether the book has no invented claim, or else no real one that's approved.
pub spec fn State.is_unmixed(self) -> Bool {
  (every id: Text { @claims.row(id)?.owner != sample_owner }) or every id: Text {
    @approved.row(id) is none or @claims.row(id)?.owner == sample_owner
  }
}

pub proof fn new_state_is_unmixed() { claim State {}.is_unmixed() }
