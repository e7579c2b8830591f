import test_tabs { css }
import server/scenarios { TestClient, anonymous }
import /share/card { card_for }
import /share/status { Status }
import /src/account { joined, signed_in }
import /src/claims
import /src/desk { approve_claim, seen_by, withdraw_approval }
import /src/main { play }
import /src/people { invited }
import /src/recalls
import /src/records
import /src/trays

with scenarios, test_tabs

test "she clears a disabled account's junk from the desk, and from a real claim's rivals" {
  play(() => {
    (secretary, (jo, _)) = (signed_in("admin"), invited("jo"))
    for _ in 0..200 {
      _ = jo.send(Server.claims.send(card_for("Junk", "1973-01-01", 298)))
    }

    id = joined("ann").send(Server.claims.send(card_for("Ann", "2025-05-10", 80)))
    tab = secretary.open_tab("/people")
    expect not tab.is_visible("Clear claims of jo@example.com")
    tab.click("Disable jo@example.com")
    tab.click("Clear claims of jo@example.com")
    expect tab.is_visible("Delete 200 claims?")
    tab.click("Cancel")
    expect secretary.send(Server.desk.review(id)).rivals.size == 200

    tab.click("Clear claims of jo@example.com")
    tab.click("Delete for good")
    expect not tab.is_visible("Clear claims of jo@example.com")
    expect secretary.send(Server.desk.review(id)).rivals.is_empty()
    tab.visit("/desk")
    expect tab.texts(css("tbody a")) == ["Ann"]
  })
}

// Has a claim sent and brought to a status. A heavier one is older, so it cancels the lighter ones.
fn claim_with(secretary: TestClient, claimant: TestClient, status: Status, extra: Int) -> Text {
  id = claimant.send(Server.claims.send(card_for("Lifter", "{2025 - extra}-05-10", 80 + extra)))
  if status is :declined {
    secretary.send(Server.desk.decline(seen_by(secretary, id), "No."))
  }

  if status is :approved | :withdrawn { approve_claim(secretary, id) }
  if status is :withdrawn { withdraw_approval(secretary, id) }
  id
}

type Sender = jo | also_disabled | still_enabled

test "clearing takes just that account's waiting and declined claims, whatever else there is" (
  drawn: [(Sender, Status); 8],
) {
  set_time_limit(3m)
  play(() => {
    secretary = signed_in("admin")
    accounts = Sender.all.map(it => invited(it.name))
    var kept = List<Text>(), junk_count = 1
    _ = claim_with(secretary, accounts[0].0, :waiting, 0)
    for extra, (sender, status) in drawn {
      id = claim_with(secretary, accounts[Int(sender)].0, status, extra)
      if sender is :jo and status is :waiting | :declined { junk_count += 1 } else { kept.push(id) }
    }

    for (_, id) in accounts[..2] { secretary.send(Server.people.set_disabled(id, true)) }
    details = kept.map(id => secretary.send(Server.claims.details(id)))
    histories = anonymous().send(Server.records.histories(:women_69))
    recalled = secretary.send(Server.recalls.list())

    tab = secretary.open_tab("/people")
    tab.click("Clear claims of jo@example.com")
    expect tab.is_visible("Delete {junk_count.with_noun("claim", "claims")}?")
    tab.click("Delete for good")

    left = Status.all.flat_map(status => secretary.send(Server.trays.tray(status)).rows)
    expect left.map(it => it.id).sorted() == kept.sorted()
    expect kept.map(id => secretary.send(Server.claims.details(id))) == details
    expect anonymous().send(Server.records.histories(:women_69)) == histories
    expect secretary.send(Server.recalls.list()) == recalled
  })
}
