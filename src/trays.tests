import server/scenarios
import ../share/card { card_for }
import ./account { joined, signed_in }
import ./claims
import ./desk { approve_claim, seen_by, withdraw_approval }
import ./main { play }

with scenarios

test "a waiting row is marked for another claim of any status, class or claimant" {
  play(() => {
    (secretary, gia) = (signed_in("admin"), joined("gia"))
    id = gia.send(Server.claims.send(card_for("Gia", "2025-05-10", 60, born: 2009)))
    heavier = Card { ..card_for("GIA", "2025-05-10", 50, born: 2008), bodyweight: 80.00 }
    other = joined("coach").send(Server.claims.send(heavier))
    status = each(Status.waiting, :approved, :declined, :withdrawn)
    if status is :declined {
      secretary.send(Server.desk.decline(seen_by(secretary, other), "No."))
    }

    if status is :approved | :withdrawn { approve_claim(secretary, other) }
    if status is :withdrawn { withdraw_approval(secretary, other) }

    row = secretary.send(Server.trays.tray(:waiting)).rows.first_where(it => it.id == id)
    expect row?.waiting?.has_duplicate == true and row?.waiting?.has_other_year == true
  })
}
