import calls { Edit, Seen }
import server/access_test { Customer }
import server/scenarios { Reply, TestClient, anonymous, checkpoint, served_routes, wait }
import server/two_worlds
import ../share/card { BirthYear, Card, attempts, card_for }
import ../share/cases { Case, Version }
import ../share/groups { AgeGroup }
import ./account { joined, mailed_code, signed_in }
import ./desk { approve_claim, approved, public_steps, seen_by }
import ./main { play }
import ./people { invited }
import ./claims { OwnClaim }
import ./recalls { returning }
import ./records
import ./reset
import ./sample

// This fails if a user can see or change what's another's, or use what's only for a secretary. It
// finds each export by itself.
test "each route keeps users apart" with scenarios {
  set_time_limit(5m)
  access_test.run(play, set_up_users, [
    :shared("/_calls/account/join"),
    :shared("/_calls/reset/*"),
    :shared("/_calls/records/*"),
  ])
}

// The proofs and the tests of privacy only cover the routes that they know of. So before you list a
// new query here, give it a lemma in privacy.stet, and have `try_every_write` send a new mutation.
test "a lifter or a visitor can call only the routes whose replies have been checked"
    with scenarios {
  proved_queries: [Str] = [
    "account/me", "account/my_name", "claims/details", "claims/mine", "records/histories",
    "records/overview",
  ]

  mutations: [Str] = [
    "account/change_password", "account/join", "account/rename", "account/sign_in",
    "claims/correct", "claims/send", "claims/take_back", "reset/send_link", "reset/set_password",
  ]

  stets_own: [Str] = ["live", "session", "sign_out", "/*", "/assets/*", "/healthz"]
  play(() => {
    ann = joined("ann")
    for (_, path) in served_routes() {
      name = path.strip_prefix("/_calls/") else path
      if proved_queries.has(name) or mutations.has(name) or stets_own.has(name) { continue }

      // Only an export that takes `Staff` refuses her before it has read its arguments.
      expect (name, ann.post(path, "not JSON").status()) == (name, 403)
    }
  })
}

// The first test lets a `:shared` route send anything. Each of these plays a scene twice, changing
// only a secret, and fails if any route then sends an outsider something different.
test "only a secretary can tell what a member's email address is" with scenarios {
  set_time_limit(5m)
  two_worlds.run(play, worlds => {
    (admin, (bo, _)) = (signed_in("admin"), invited("bo"))
    _ = worlds.secretly_either(
      owner: admin,
      outsiders: [bo, anonymous()],
      () => admin.post_call(Server.people.invite("Ann", "ann@example.com", :member)),
      () => admin.post_call(Server.people.invite("Ann", "amy@example.com", :member)),
    )

    try_every_write([bo, anonymous()])
  })
}

test "nobody else can tell that a claim is waiting" with scenarios {
  set_time_limit(5m)
  two_worlds.run(play, worlds => {
    (secretary, ann, bo) = (signed_in("admin"), joined("ann"), joined("bo"))
    _ = approved(secretary, bo, card_for("Bo", "2025-05-10", 80))
    sending = Server.claims.send(card_for("Ann", "2024-06-01", 90))
    _ = worlds.secretly(owner: ann, outsiders: [bo, anonymous()], () => ann.post_call(sending))
    try_every_write([bo, anonymous()])
  })
}

test "nobody else can tell a record holder's bodyweight, even from a tie" with scenarios {
  set_time_limit(5m)
  two_worlds.run(play, worlds => {
    (secretary, ann, bo) = (signed_in("admin"), joined("ann"), joined("bo"))
    card = card_for("Ann", "2025-05-10", 80)
    _ = worlds.secretly_either(
      owner: ann,
      outsiders: [bo, anonymous()],
      () => ann.post_call(Server.claims.send(Card { ..card, bodyweight: 62.10 })),
      () => ann.post_call(Server.claims.send(Card { ..card, bodyweight: 68.90 })),
    )

    approve_claim(secretary, ann.send(Server.claims.mine())[0].id)
    wait(1m)
    _ = approved(secretary, bo, card_for("Bo", "2025-05-10", 80))
    try_every_write([bo, anonymous()])
  })
}

test "nobody else can tell that a claim which set no record was approved" with scenarios {
  set_time_limit(5m)
  two_worlds.run(play, worlds => {
    (secretary, ann, bo) = (signed_in("admin"), joined("ann"), joined("bo"))
    _ = approved(secretary, bo, card_for("Bo", "2024-06-01", 90))
    id = ann.send(Server.claims.send(card_for("Ann", "2025-05-10", 80)))
    approving = Server.desk.approve(seen_by(secretary, id))
    _ = worlds.secretly(
      owner: secretary,
      outsiders: [bo, anonymous()],
      () => secretary.post_call(approving),
    )
    try_every_write([bo, anonymous()])
  })
}

test "a lift that never held a record is shown only to its claimant" with scenarios {
  play(() => {
    (secretary, ann, bo) = (signed_in("admin"), joined("ann"), joined("bo"))
    bos = approved(secretary, bo, card_for("Bo", "2024-06-01", 90, 110))
    anns = approved(secretary, ann, card_for("Ann", "2025-05-10", 80, 100))
    expect ann.post_call(Server.claims.details(anns)).contains("Ann")
    for outsider in [bo, anonymous()] {
      replies = [
        outsider.post_call(Server.records.overview()),
        outsider.post_call(Server.records.histories(:women_69)),
        outsider.post_call(Server.claims.mine()),
        outsider.post_call(Server.claims.details(bos)),
        outsider.post_call(Server.claims.details(anns)),
      ]

      expect not replies.any(
        it => it.contains("Ann") or it.contains("2025-05-10") or it.contains(anns)
      )
    }
  })
}

test "nobody else can tell that a claim was declined, or why" with scenarios {
  set_time_limit(5m)
  two_worlds.run(play, worlds => {
    (secretary, ann, bo) = (signed_in("admin"), joined("ann"), joined("bo"))
    _ = approved(secretary, bo, card_for("Bo", "2025-05-10", 80))
    _ = worlds.secretly(owner: ann, outsiders: [bo, anonymous()], () => {
      id = ann.send(Server.claims.send(card_for("Ann", "2024-06-01", 90)))
      secretary.post_call(Server.desk.decline(seen_by(secretary, id), "A failed test."))
    })

    try_every_write([bo, anonymous()])
  })
}

// Ann's lift cancels Bo's record for a while, so his recall has to leave no trace either.
test "nobody else can tell afterwards that an approval was withdrawn, or why" with scenarios {
  set_time_limit(5m)
  two_worlds.run(play, worlds => {
    (secretary, ann, bo) = (signed_in("admin"), joined("ann"), joined("bo"))
    _ = approved(secretary, bo, card_for("Bo", "2025-05-10", 80))
    _ = worlds.secretly(owner: ann, outsiders: [bo, anonymous()], () => {
      id = approved(secretary, ann, card_for("Ann", "2024-06-01", 90))
      secretary.post_call(Server.desk.withdraw(seen_by(secretary, id), "A failed test."))
    })

    try_every_write([bo, anonymous()])
  })
}

// Ann's lift was a record only in the world where it's approved first.
test "not even the lifter who cancelled a record can tell that it was recalled" with scenarios {
  set_time_limit(5m)
  two_worlds.run(play, worlds => {
    (secretary, ann, bo) = (signed_in("admin"), joined("ann"), joined("bo"))
    anns = ann.send(Server.claims.send(card_for("Ann", "2025-05-10", 80)))
    bos = bo.send(Server.claims.send(card_for("Bo", "2024-06-01", 90)))
    approving = Server.desk.approve(seen_by(secretary, anns))
    _ = worlds.secretly(
      owner: ann,
      outsiders: [bo, anonymous()],
      () => secretary.post_call(approving),
    )
    approve_claim(secretary, bos)
    try_every_write([bo, anonymous()])
  })
}

test "nobody else can tell that a recalled certificate has come back" with scenarios {
  set_time_limit(5m)
  two_worlds.run(play, worlds => {
    (secretary, ann, bo) = (signed_in("admin"), joined("ann"), joined("bo"))
    _ = approved(secretary, ann, card_for("Ann", "2025-05-10", 80))
    _ = approved(secretary, bo, card_for("Bo", "2024-06-01", 90))
    ticking = returning(secretary.send(Server.recalls.list())[0])
    _ = worlds.secretly(
      owner: secretary,
      outsiders: [bo, anonymous()],
      () => secretary.post_call(ticking),
    )
    try_every_write([bo, anonymous()])
  })
}

// Her snatch is a record. Her other snatches, her best clean and jerk and her total aren't.
test "nobody else can tell a record holder's other attempts" with scenarios {
  set_time_limit(5m)
  two_worlds.run(play, worlds => {
    (secretary, ann, bo) = (signed_in("admin"), joined("ann"), joined("bo"))
    _ = approved(secretary, bo, card_for("Bo", "2024-06-01", 80, 120))
    card = card_for("Ann", "2025-05-10", 85, 101)
    other = Card { ..card, snatch: attempts(-85, -85, 85), clean_and_jerk: attempts(90, 95, 104) }
    _ = worlds.secretly_either(
      owner: ann,
      outsiders: [bo, anonymous()],
      () => ann.post_call(Server.claims.send(card)),
      () => ann.post_call(Server.claims.send(other)),
    )

    approve_claim(secretary, ann.send(Server.claims.mine())[0].id)
    expect public_steps(:snatch) == ["Bo 80", "Ann 85"]
    try_every_write([bo, anonymous()])
  })
}

// Bo holds Youth and Junior records with either year. Jo holds nothing, whichever groups she's in.
test "nobody else can tell a year of birth, beyond what the records imply" with scenarios {
  set_time_limit(5m)
  other_years: (BirthYear?, BirthYear?) = each((2008, 1999), (2008, none))
  two_worlds.run(play, worlds => {
    (secretary, ann, coach) = (signed_in("admin"), joined("ann"), joined("coach"))
    _ = approved(secretary, ann, card_for("Ann", "2023-06-01", 90, 110))
    _ = worlds.secretly_either(
      owner: coach,
      outsiders: [ann, anonymous()],
      () => approve_bo_and_jo(secretary, coach, (2009, 2009)),
      () => approve_bo_and_jo(secretary, coach, other_years),
    )

    for outsider in [copy ann, anonymous()] {
      for group in AgeGroup.all {
        _ = outsider.post_call(Server.records.overview(group: group))
        _ = outsider.post_call(Server.records.histories(:women_69, group: group))
      }
    }

    expect public_steps(:snatch, group: :youth) == ["Bo 60"]
    try_every_write([ann, anonymous()])
  })
}

fn approve_bo_and_jo(
  secretary: TestClient,
  coach: TestClient,
  years: (BirthYear?, BirthYear?),
) -> Reply {
  _ = approved(secretary, coach, card_for("Bo", "2025-05-10", 60, 75, born: years.0))
  jos = coach.send(Server.claims.send(card_for("Jo", "2025-06-01", 50, 60, born: years.1)))
  secretary.post_call(Server.desk.approve(seen_by(secretary, jos)))
}

// The test can't make up a card, an empty book or a mailed code, so each outsider sends the calls
// that need one.
fn try_every_write(outsiders: [TestClient]) {
  card = card_for("Ann", "2024-06-01", 90)
  for number, outsider in outsiders {
    id = outsider.send(Server.claims.send(card)) catch _ { "none" }
    _ = outsider.post_call(Server.claims.correct(id, Edit.of(card, card)))
    _ = outsider.post_call(Server.claims.take_back(Seen.of(OwnClaim {
      id,
      card,
      status: :waiting,
    })))

    version = Version { sent_at: Moment.epoch(), decision_count: 0, revision: 0 }
    seen = Seen.of(Case { id, card, status: :waiting, version, stakes: [] })
    _ = outsider.post_call(Server.desk.approve(seen))
    _ = outsider.post_call(Server.desk.decline(seen, "No."))
    _ = outsider.post_call(Server.desk.withdraw(seen, "No."))
    _ = outsider.post_call(Server.sample.load())

    spare = "spare{number}"
    (_, since) = (joined(spare), checkpoint())
    outsider.send(Server.reset.send_link("{spare}@example.com"))
    outsider.send(Server.reset.set_password(mailed_code(spare, since), "a-new-password"))
  }
}

// This is called for each of two users, on one server. If the test can't make an export work, it
// prints a line to add here, and a release waits for that.
fn set_up_users(name: Str) -> Customer {
  (user, signed_out, admin) = (joined(name), joined("old-{name}"), signed_in("admin"))
  expect signed_out.post("/_calls/sign_out", "").status() == 204
  (leaver, leaver_id) = invited("left-{name}", :secretary)
  for claimant in [copy user, copy leaver] {
    _ = claimant.send(Server.claims.send(card_for("{name} lifter", "2025-05-10", 80, born: 2009)))
  }

  Customer {
    people: [user],
    staff: [copy admin],  // They may see every user's data.
    staff_only: [
      "/_calls/people/*", "/_calls/desk/*", "/_calls/trays/*", "/_calls/sample/*",
      "/_calls/recalls/*",
    ],
    refused: [(signed_out, "/_calls/account/my_name")],
    leavers: [(leaver, admin.new_call(Server.people.set_disabled(leaver_id, true)))],
  }
}
