// These tests break each rule in `State.rules` on purpose. The mutations never do, so nothing else
// would notice if a rule were weakened or removed. The same works for a rule that you add.
import ../share/card { Card, card_for, day }
import ../share/groups { AgeGroup }
import ../share/status { Status }
import ./rows { Decision }

// When each change below is made.
const present = day("2027-03-01").start_of_day()

pub fn empty_state() -> State { State {} }

fn claim_by(owner: Str, sent_at: Moment = present) -> Private<Claim> {
  Private(owner, Claim { card: card_for("Ann", "2025-05-10", 80), sent_at })
}

// Returns whether the rules let `user_id` make this edit, starting from a State in which Ann has
// one claim, which she sent long ago.
fn is_allowed(user_id: Str, role: Int = 0, make_edit: fn(edit State)) -> Bool {
  var before = State {}
  before.claims.insert("1", claim_by("ann", sent_at: Moment.epoch()))
  may_change(before, user_id, role, make_edit)
}

fn may_change(before: State, user_id: Str, role: Int, make_edit: fn(edit State)) -> Bool {
  var after = copy before, tx = saved_state.fake_tx(user_id, present, role)
  make_edit(edit after)
  saved_state.run_rules(before, after, edit tx)
  tx.broken_rule is none  // It's an Error, whose text() is the rule's message, or else its name.
}

test "only a secretary sets someone else's name" {
  expect is_allowed("ann", current => current.names.put("ann", "Ann"))
  expect not is_allowed("bo", current => current.names.put("ann", "Ann"))
  expect is_allowed("bo", Role.secretary.rank(), current => current.names.put("ann", "Ann"))
}

test "nobody sends a claim in someone else's name" {
  expect is_allowed("ann", current => current.claims.put("2", claim_by("ann")))
  expect not is_allowed("bo", current => current.claims.put("2", claim_by("ann")))
}

const secretary = Role.secretary.rank()

// What Moira would enter if she decided a claim now.
fn entry(status: Status) -> Decision {
  Decision {
    status,
    by: "moira",
    at: present,
    reason: if status is :approved { "" } else { "No." },
  }
}

fn decided(card: Card, status: Status) -> Claim {
  decisions: List<Decision> = if status is :waiting { [] } else { [entry(status)] }
  Claim { card, sent_at: Moment.epoch(), status, decisions }
}

fn anns_claim(status: Status) -> Claim { decided(card_for("Ann", "2025-05-10", 80), status) }

fn approve(edit current: State) {
  current.claims.put("1", Private("ann", anns_claim(:approved)))
  current.approved.put("1", anns_claim(:approved).lifted())
}

test "only a secretary changes the records" {
  expect is_allowed("moira", secretary, current => approve(edit current))
  expect not is_allowed(each("ann", "bo"), current => approve(edit current))
  expect not is_allowed("ann", current => current.revisions.put(("women_69", "open"), 1))
}

test "the book has just the approved claims, as their cards say" {
  lifted = anns_claim(:approved).lifted()
  expect not is_allowed("moira", secretary, current => current.approved.put(each("1", "2"), lifted))
  expect not is_allowed("moira", secretary, current => {
    approve(edit current)
    current.approved.remove("1")
  })

  expect not is_allowed("moira", secretary, current => {
    approve(edit current)
    current.approved.put(
      "1",
      each(Lifted { ..lifted, class: :women_61 }, Lifted { ..lifted, groups: [:open, :youth] }),
    )
  })
}

// Bo's lift is older and heavier than Ann's, so it cancels her record.
fn older_claim(status: Status) -> Claim { decided(card_for("Bo", "2024-06-01", 90), status) }

fn approve_older(edit current: State) {
  current.claims.put("2", Private("bo", older_claim(:approved)))
  current.approved.put("2", older_claim(:approved).lifted())
}

fn recall(edit current: State, claim_id: Str) {
  current.recalls.put((claim_id, "open", "snatch"), Recall {
    claim_id,
    lift: :snatch,
    since: Moment.epoch(),
  })
}

test "just the cancelled records are recalled" {
  var before = State {}
  approve(edit before)
  before.claims.put("2", Private("bo", older_claim(:waiting)))
  expect not may_change(before, "moira", secretary, current => approve_older(edit current))
  expect not may_change(before, "moira", secretary, current => recall(edit current, "1"))
  expect may_change(before, "moira", secretary, current => {
    approve_older(edit current)
    recall(edit current, "1")
  })

  approve_older(edit before)
  recall(edit before, "1")
  expect not may_change(
    before,
    "moira",
    secretary,
    current => current.recalls.remove(("1", "open", "snatch")),
  )
}

test "a record that's restored loses its recall, and the withdrawn one gains one" {
  var before = State {}
  approve(edit before)
  approve_older(edit before)
  recall(edit before, "1")
  withdrawn = older_claim(:approved).with_decision(entry(:withdrawn))
  (is_called_off, is_recalled) = (each(true, false), each(true, false))
  expect (is_called_off and is_recalled) == may_change(before, "moira", secretary, current => {
    current.claims.put("2", Private("bo", withdrawn))
    current.approved.remove("2")
    if is_called_off { current.recalls.remove(("1", "open", "snatch")) }
    if is_recalled { recall(edit current, "2") }
  })
}

// Bo cancels Ann's Open and Junior records, and is too old to touch her Youth one.
test "each group's cancelled record is recalled, and no other group's" {
  (anns, bos) =
    (card_for("Ann", "2025-05-10", 80, born: 2009), card_for("Bo", "2024-06-01", 90, born: 2005))
  var before = State {}
  put_first(edit before, decided(anns, :approved))
  before.approved.put("1", decided(anns, :approved).lifted())
  before.claims.put("2", Private("bo", decided(bos, :waiting)))
  recalled: List<AgeGroup> = each([:open, :junior], [:open], [:junior], [:open, :youth, :junior])
  expect (recalled == [:open, :junior]) == may_change(before, "moira", secretary, current => {
    current.claims.put("2", Private("bo", decided(bos, :approved)))
    current.approved.put("2", decided(bos, :approved).lifted())
    for group in recalled {
      row = Recall { claim_id: "1", group, lift: :snatch, since: present }
      current.recalls.put(("1", group.name, "snatch"), row)
    }
  })
}

test "only a secretary ticks off a recall, and each belongs to a claim" {
  var before = State {}
  approve(edit before)
  approve_older(edit before)
  recall(edit before, "1")
  (user_id, role) = each(("moira", secretary), ("ann", 0))
  expect (role == secretary) == may_change(before, user_id, role, current => {
    _ = current.recalls.update(("1", "open", "snatch"), it => { it.is_returned = true })
  })

  expect not may_change(before, user_id, role, current => recall(edit current, "3"))
}

fn put_first(edit current: State, saved: Claim) { current.claims.put("1", Private("ann", saved)) }

test "only its claimant corrects a card or takes it back, and not even a secretary" {
  corrected = Claim { card: card_for("Ann", "2025-05-10", 81), sent_at: present }
  expect is_allowed("ann", current => put_first(edit current, corrected))
  expect is_allowed("ann", current => current.claims.remove("1"))

  role = each(0, secretary)
  expect not is_allowed("bo", role, current => put_first(edit current, corrected))
  declined_and_corrected = decided(corrected.card, :declined)
  expect not is_allowed("moira", role, current => put_first(edit current, declined_and_corrected))

  expect not is_allowed("bo", role, current => current.claims.remove("1"))
  expect not is_allowed("bo", role, current => current.claims.put("1", claim_by("bo")))
}

test "a new card is stamped with the present, so nobody takes a tie by backdating" {
  sent_at = each(Moment.epoch(), present - 1ms, present + 1ms)
  expect not is_allowed(
    "ann",
    current => current.claims.put("2", claim_by("ann", sent_at: sent_at)),
  )

  corrected = Claim { card: card_for("Ann", "2025-05-10", 81), sent_at }
  expect not is_allowed("ann", current => put_first(edit current, corrected))
}

test "a card that's sent again unchanged keeps its stamp" {
  var before = State {}
  declined = Claim { ..anns_claim(:declined), sent_at: present - 24h }
  put_first(edit before, declined)
  (sent_at, is_kept) = each((present - 24h, true), (present - 48h, false), (present, false))
  resent = Claim { ..declined, status: :waiting, sent_at }
  expect may_change(before, "ann", 0, current => put_first(edit current, resent)) == is_kept
}

test "only a secretary decides a claim" {
  declined = anns_claim(:declined)
  expect is_allowed("moira", secretary, current => put_first(edit current, declined))
  expect not is_allowed(each("ann", "moira"), current => put_first(edit current, declined))

  forged = Decision { status: :approved, by: "moira", at: Moment.epoch(), reason: "" }
  expect not is_allowed("ann", current => put_first(edit current, Claim {
    ..declined,
    status: :waiting,
    decisions: [forged],
  }))
}

test "a decision doesn't move the time of sending" {
  moved = Claim { ..anns_claim(:declined), sent_at: present }
  expect not is_allowed("moira", secretary, current => put_first(edit current, moved))
}

// Returns whether Moira may decline a claim that Nora had declined before, leaving these decisions.
fn may_decline_with(owner: Str, decisions: List<Decision>) -> Bool {
  var before = State {}
  before.claims.put("1", Private(owner, Claim { ..anns_claim(:waiting), decisions: [noras()] }))
  declined = Private(owner, Claim { ..anns_claim(:declined), decisions })
  may_change(before, "moira", secretary, current => current.claims.put("1", declined))
}

fn noras() -> Decision {
  Decision { status: :declined, by: "nora", at: Moment.epoch(), reason: "No scoresheet." }
}

test "a decision adds one entry, and leaves the earlier ones as they were" {
  (owner, own) = (each("ann", sample_owner), entry(:declined))
  expect may_decline_with(owner, [noras(), own])
  expect not may_decline_with(owner, [])
  expect not may_decline_with(owner, [noras()])
  expect not may_decline_with(owner, [own])
  expect not may_decline_with(owner, [own, noras()])
  expect not may_decline_with(owner, [noras(), own, own])
  expect not may_decline_with(owner, [Decision { ..noras(), reason: "Lost." }, own])
}

test "a decision's entry has its own status, secretary and time, and a reason" {
  own = entry(:declined)
  untrue = each(
    Decision { ..own, status: :approved },
    Decision { ..own, by: "nora" },
    Decision { ..own, at: present - 1ms },
    Decision { ..own, reason: "" },
    Decision { ..own, reason: " " },
  )

  expect not may_decline_with("ann", [noras(), untrue])
}

test "a withdrawal needs a reason too" {
  var before = State {}
  approve(edit before)
  (reason, is_enough) = each(("No.", true), ("", false))
  decisions = [entry(:approved), Decision { ..entry(:withdrawn), reason }]
  expect is_enough == may_change(before, "moira", secretary, current => {
    put_first(edit current, Claim { ..anns_claim(:withdrawn), decisions })
    current.approved.remove("1")
    recall(edit current, "1")
  })
}

test "a claimant can't drop the secretary's decisions by correcting a card" {
  var before = State {}
  put_first(edit before, anns_claim(:declined))
  expect not may_change(before, "ann", 0, current => put_first(edit current, anns_claim(:waiting)))
}

test "a claim that has been approved is never corrected or removed" {
  var before = State {}
  put_first(edit before, anns_claim(:withdrawn))
  role = each(0, secretary)
  expect not may_change(before, "ann", role, current => current.claims.remove("1"))
  resent = claim_by("ann", sent_at: each(Moment.epoch(), present))
  expect not may_change(before, "ann", role, current => current.claims.put("1", resent))
}

test "a member adds no claim beyond 200 that were never approved, but may change those she has" {
  var before = State {}
  (count, status) = (each(199, 200, 201), each(Status.waiting, Status.declined, Status.withdrawn))
  for number in 0..count {
    before.claims.put("{number}", Private("ann", anns_claim(status)))
  }

  (user_id, role) = each(("ann", 0), ("ann", secretary), ("bo", 0))
  has_room = count < 200 or status is :withdrawn or user_id == "bo" or role == secretary
  expect has_room
    == may_change(before, user_id, role, current => current.claims.put("new", claim_by(user_id)))

  if status is :waiting {
    corrected = Claim { card: card_for("Ann", "2025-05-10", 81), sent_at: present }
    expect may_change(before, "ann", 0, current => put_first(edit current, corrected))
    expect may_change(before, "ann", 0, current => current.claims.remove("1"))
  }
}

test "nobody claims a lift that hasn't happened yet" {
  early = Claim { card: card_for("Ann", "2027-03-02", 80), sent_at: present }
  expect not is_allowed("ann", current => put_first(edit current, early))
}

test "nobody saves a year of birth that gives an age under 10 or over 100" {
  (year, is_possible) = each((2016, false), (2015, true), (1925, true), (1924, false))
  sent = Claim { card: card_for("Ann", "2025-05-10", 80, born: year), sent_at: present }
  expect is_possible == is_allowed("ann", current => put_first(edit current, sent))
}

test "only a secretary adds to the sample, and nobody's claim can be moved into it" {
  expect is_allowed("moira", secretary, current => current.claims.put("2", claim_by(sample_owner)))
  expect not is_allowed("ann", current => current.claims.put("2", claim_by(sample_owner)))
  expect not is_allowed(
    "ann",
    each(0, secretary),
    current => current.claims.put("1", claim_by(sample_owner)),
  )
}

test "not even a secretary changes the card of one of the sample's claims" {
  var before = State {}
  before.claims.put("1", claim_by(sample_owner))
  changed =
    Private(sample_owner, Claim { card: card_for("Ann", "2025-05-10", 81), sent_at: present })
  expect not may_change(before, "moira", secretary, current => current.claims.put("1", changed))
  expect may_change(before, "moira", secretary, current => current.claims.remove("1"))
}

test "no real claim is approved while the sample has a claim, but one of the sample's is" {
  var before = State {}
  before.claims.put("0", claim_by(sample_owner))
  owner = each("ann", sample_owner)
  before.claims.put("1", Private(owner, anns_claim(:waiting)))
  expect (owner == sample_owner) == may_change(before, "moira", secretary, current => {
    current.claims.put("1", Private(owner, anns_claim(:approved)))
    current.approved.put("1", anns_claim(:approved).lifted())
  })
}

test "the sample isn't added to a book that has a real lift" {
  var before = State {}
  approve(edit before)
  invented = claim_by(sample_owner)
  expect not may_change(before, "moira", secretary, current => current.claims.put("2", invented))
}

test "someone else's claim is only deleted by a secretary, if it was never approved and they're disabled" {
  (role, is_disabled) = (each(0, secretary), each(true, false))
  status = each(Status.waiting, Status.declined, Status.approved, Status.withdrawn)
  var before = State {}, tx = saved_state.fake_tx("moira", present, role)
  jo = members.add_account(edit tx, "jo@example.com", members.no_password(), database).id
  if is_disabled {
    members.disable(edit tx, jo, members.allowed_by_app(), database)
  }

  before.claims.put("1", Private(jo, anns_claim(status)))
  if status is :approved { before.approved.put("1", anns_claim(status).lifted()) }

  saved_state.run_rules(before, State {}, edit tx)
  expect (tx.broken_rule is none)
    == (role == secretary and is_disabled and status is :waiting | :declined)
}

test "an unreadable name is only saved where it was already" {
  (card, is_there) = (card_for("Ann", "2025-05-10", 80), each(true, false))
  odd = each(
    Card { ..card, lifter: "A\nB" },
    Card { ..card, club: "A\nB" },
    Card { ..card, meet: "A\nB" },
  )
  var before = State {}
  before.names.put("ann", if is_there { "A\nB" } else { "Ann" })
  put_first(edit before, decided(if is_there { odd } else { card }, :waiting))

  corrected = Claim { card: Card { ..odd, bodyweight: 60.00 }, sent_at: present }
  expect is_there == may_change(before, "ann", 0, current => put_first(edit current, corrected))
  expect is_there == may_change(before, "ann", 0, current => current.names.put("ann", "A\nB"))
  expect not may_change(
    before,
    "ann",
    0,
    current => current.claims.put("2", Private("ann", corrected)),
  )
}
