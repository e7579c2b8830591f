import tasks
import test_tabs { css }
import server/scenarios { TestClient, anonymous, becomes_true, wait }
import /share/card { card_for }
import /share/status { Status }
import /src/account { joined, signed_in }
import /src/claims
import /src/desk { approve_claim, seen_by, withdraw_approval }
import /src/main { play }
import /src/people { invited }
import /src/recalls
import /src/records
import /src/rows { sample_owner }
import /src/sample
import /src/trays

with scenarios, test_tabs

test "she clears a disabled account's junk from the desk, and from a real claim's rivals" {
  play(() => {
    (secretary, (jo, _)) = (signed_in("admin"), invited("jo"))
    for _ in 0..200 {
      _ = jo.send(Server.claims.send(card_for("Junk", "1973-01-01", 298)))
    }

    id = joined("ann").send(Server.claims.send(card_for("Ann", "2025-05-10", 80)))
    tab = secretary.open_tab("/people")
    expect not tab.is_visible("Clear claims of jo@example.com")
    tab.click("Disable jo@example.com")
    tab.click("Clear claims of jo@example.com")
    expect tab.is_visible("Delete 200 claims?")
    tab.click("Cancel")
    expect secretary.send(Server.desk.review(id)).rivals.size == 200

    tab.click("Clear claims of jo@example.com")
    tab.click("Delete for good")
    expect not tab.is_visible("Clear claims of jo@example.com")
    expect secretary.send(Server.desk.review(id)).rivals.is_empty()
    tab.visit("/desk")
    expect tab.texts(css("tbody a")) == ["Ann"]
  })
}

// Has a claim sent and brought to a status. A heavier one is older, so it cancels the lighter ones.
fn claim_with(secretary: TestClient, claimant: TestClient, status: Status, extra: Int) -> Text {
  id = claimant.send(Server.claims.send(card_for("Lifter", "{2025 - extra}-05-10", 80 + extra)))
  if status is :declined {
    secretary.send(Server.desk.decline(seen_by(secretary, id), "No."))
  }

  if status is :approved | :withdrawn { approve_claim(secretary, id) }
  if status is :withdrawn { withdraw_approval(secretary, id) }
  id
}

// Jo has two waiting claims and one of each other status, and Ann has one that's waiting.
data Junk { secretary: TestClient, ann: TestClient, jo_id: Text, jos_claims: List<Text> }

fn junk() -> Junk {
  (secretary, ann, (jo, jo_id)) = (signed_in("admin"), joined("ann"), invited("jo"))
  statuses: [Status] = [:waiting, :waiting, :declined, :approved, :withdrawn]
  jos_claims = statuses.map(status => claim_with(secretary, jo, status, 0))
  _ = claim_with(secretary, ann, :waiting, 0)
  Junk { secretary, ann, jo_id, jos_claims }
}

// How many claims are waiting, approved, declined and withdrawn.
fn counts(secretary: TestClient) -> List<Int> { secretary.send(Server.trays.tray(:waiting)).counts }

test "only a secretary clears an account, and only once it's disabled" {
  play(() => {
    Junk { secretary, ann, jo_id, .. } = junk()
    clearing = Server.people.clear_claims(jo_id, 3)
    expect secretary.send(clearing) fails e and e.message.contains("is enabled")
    secretary.send(Server.people.set_disabled(jo_id, true))
    expect ann.send(clearing) fails e and e.kind is :forbidden
    expect anonymous().send(clearing) fails e and e.kind is :signed_out
    expect counts(secretary) == [3, 1, 1, 1]

    tab = secretary.open_tab("/people")
    tab.click("Clear claims of jo@example.com")
    expect tab.is_visible("Delete 3 claims?")
    tab.set_network(each(:ok, :lost_reply(1)))
    tab.click("Delete for good")
    expect becomes_true(45s, () => tab.is_visible("You've deleted 3 claims."))
    expect counts(secretary) == [1, 1, 0, 1] and ann.send(Server.claims.mine()).size == 1
  })
}

test "nothing is deleted if another secretary enables Jo or approves a claim while she's asked" {
  play(() => {
    Junk { secretary, jo_id, jos_claims, .. } = junk()
    (moira, _) = invited("moira", :secretary)
    secretary.send(Server.people.set_disabled(jo_id, true))
    tab = secretary.open_tab("/people")
    tab.click("Clear claims of jo@example.com")
    why = if each(true, false) {
      moira.send(Server.people.set_disabled(jo_id, false))
      "That account is enabled, so none of its claims were deleted."
    } else {
      approve_claim(moira, jos_claims[0])
      "The number of its waiting and declined claims is now 2 and not 3, so none were deleted."
    }

    // Her page may or may not have heard of the change.
    wait(each(0s, 30s))
    before = counts(secretary)
    expect tab.is_visible("Delete 3 claims?")
    tab.click("Delete for good")
    expect tab.is_visible(why) and counts(secretary) == before
  })
}

test "of clearing an account and approving one of its claims at once, only one is saved" {
  play(() => {
    Junk { secretary, jo_id, jos_claims, .. } = junk()
    secretary.send(Server.people.set_disabled(jo_id, true))
    racing = [
      Server.desk.approve(seen_by(secretary, jos_claims[0])),
      Server.people.clear_claims(jo_id, 3),
    ]
    simulate(only: [], () => {
      replies = tasks.map_index(2, i => secretary.post_call(racing[i]))
      expect replies.count(reply => reply.status() == 200) == 1
      expect counts(secretary)
        == if replies[0].status() == 200 { [2, 2, 1, 1] } else { [1, 1, 0, 1] }
    })
  })
}

test "the sample isn't an account, so it can't be cleared" {
  play(() => {
    secretary = signed_in("admin")
    secretary.send(Server.sample.load())
    expect secretary.send(Server.people.clear_claims(sample_owner, 6)) fails e
      and e.kind is :not_found
  })
}

type Sender = jo | also_disabled | still_enabled

test "clearing takes just that account's waiting and declined claims, whatever else there is" (
  drawn: [(Sender, Status); 8],
) {
  set_time_limit(3m)
  play(() => {
    secretary = signed_in("admin")
    accounts = Sender.all.map(it => invited(it.name))
    var kept = List<Text>(), junk_count = 1
    _ = claim_with(secretary, accounts[0].0, :waiting, 0)
    for extra, (sender, status) in drawn {
      id = claim_with(secretary, accounts[Int(sender)].0, status, extra)
      if sender is :jo and status is :waiting | :declined { junk_count += 1 } else { kept.push(id) }
    }

    for (_, id) in accounts[..2] { secretary.send(Server.people.set_disabled(id, true)) }
    details = kept.map(id => secretary.send(Server.claims.details(id)))
    histories = anonymous().send(Server.records.histories(:women_69))
    recalled = secretary.send(Server.recalls.list())

    tab = secretary.open_tab("/people")
    tab.click("Clear claims of jo@example.com")
    expect tab.is_visible("Delete {junk_count.with_noun("claim", "claims")}?")
    tab.click("Delete for good")

    left = Status.all.flat_map(status => secretary.send(Server.trays.tray(status)).rows)
    expect left.map(it => it.id).sorted() == kept.sorted()
    expect kept.map(id => secretary.send(Server.claims.details(id))) == details
    expect anonymous().send(Server.records.histories(:women_69)) == histories
    expect secretary.send(Server.recalls.list()) == recalled
  })
}
