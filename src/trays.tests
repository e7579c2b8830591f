import server/scenarios { TestClient, wait }
import ../share/card { Card, card_for }
import ../share/cases { Case }
import ./account { joined, signed_in }
import ./claims
import ./desk { approve_claim, approved, seen_by, withdraw_approval }
import ./main { play }

with scenarios

// What each waiting row's button would send.
pub fn listed_cases(secretary: TestClient) -> List<Case> {
  listed = secretary.send(Server.trays.tray(:waiting))
  listed.rows.map(row => (row.waiting else panic("it's waiting")).case(row.id, listed.histories))
}

test "a waiting row is marked for another claim of any status, class or claimant" {
  play(() => {
    (secretary, gia) = (signed_in("admin"), joined("gia"))
    id = gia.send(Server.claims.send(card_for("Gia", "2025-05-10", 60, born: 2009)))
    heavier = Card { ..card_for("GIA", "2025-05-10", 50, born: 2008), bodyweight: 80.00 }
    other = joined("coach").send(Server.claims.send(heavier))
    status = each(Status.waiting, :approved, :declined, :withdrawn)
    if status is :declined {
      secretary.send(Server.desk.decline(seen_by(secretary, other), "No."))
    }

    if status is :approved | :withdrawn { approve_claim(secretary, other) }
    if status is :withdrawn { withdraw_approval(secretary, other) }

    row = secretary.send(Server.trays.tray(:waiting)).rows.first_where(it => it.id == id)
    warnings = row?.waiting?.warnings.value
    expect warnings?.has_duplicate == true and warnings?.has_other_year == true
  })
}

test "the list has the same preview as a review, whoever wins a tie" {
  play(() => {
    (secretary, coach) = (signed_in("admin"), joined("coach"))
    first = coach.send(Server.claims.send(card_for("Ann", "2025-05-10", 80, born: 2009)))
    wait(1m)
    _ = approved(secretary, coach, card_for("Bea", "2025-05-10", 80, born: 2005))
    wait(1m)
    last = coach.send(Server.claims.send(card_for("Cat", "2025-05-10", 80, born: 2009)))

    cases = listed_cases(secretary)
    expect cases == [first, last].map(id => seen_by(secretary, id).value)
    expect cases.map(case => case.stakes.count(it => it.sets_record)) == [3, 1]
    expect cases.map(case => case.stakes.sum(it => it.displaced.size)) == [2, 0]
  })
}

test "each history that's at stake is sent once, and only with the waiting claims" {
  play(() => {
    (secretary, coach) = (signed_in("admin"), joined("coach"))
    _ = approved(secretary, coach, card_for("Di", "2025-01-01", 65, born: 1985))
    for _ in 0..3 {
      _ = coach.send(Server.claims.send(card_for("Cy", "2025-05-10", 80, born: 2005)))
    }

    listed = secretary.send(Server.trays.tray(:waiting)).histories
    expect listed.map(it => it.division.group) == [:open, :junior]

    others = secretary.send(Server.trays.tray(:approved))
    expect others.histories.is_empty() and others.rows[0].waiting is none
  })
}
