import test_tabs { css }
import server/scenarios { becomes_true, wait }
import /share/card { card_for }
import /src/account { joined, signed_in }
import /src/claims
import /src/desk { approved, seen_by, withdraw_approval }
import /src/main { play }
import /src/recalls { returning }

with scenarios, test_tabs

test "a claimant reads why a claim was declined, corrects it, and takes it back" {
  play(() => {
    (secretary, ann) = (signed_in("admin"), joined("ann"))
    tab = ann.open_tab("/claims")
    expect tab.is_visible("You haven't sent a claim yet.")
    id = ann.send(Server.claims.send(card_for("Ann", "2025-05-10", 80, 100)))
    secretary.send(Server.desk.decline(seen_by(secretary, id), "The sheet says 81."))
    expect becomes_true(15s, () => tab.is_visible("Declined"))
    tab.click("Ann")
    expect tab.is_visible("The secretary declined this claim: The sheet says 81.")
    expect tab.texts(css(".box"))
      == ["77 good", "80 good", "82 missed", "97 good", "100 good", "102 missed"]
    expect tab.is_visible("68.45 kg") and tab.texts(css(".total")) == ["180 kg"]

    tab.click("Correct")
    expect tab.is_checked("3rd snatch missed")
    tab.type("2nd snatch", "81")
    tab.click("Send it again")
    expect tab.is_visible("Waiting") and tab.texts(css(".best b")) == ["81", "100"]
    expect tab.texts(css(".logbook span"))
      == ["Declined by Records secretary: The sheet says 81.", "This card was sent by ann."]

    tab.click("Take back")
    tab.click("Delete the claim")
    expect tab.address() == "/claims" and tab.is_visible("You haven't sent a claim yet.")
  })
}

test "a waiting claim that ties with a record may have been sent first, until its card is changed" {
  play(() => {
    (secretary, ann) = (signed_in("admin"), joined("ann"))
    id = ann.send(Server.claims.send(card_for("Ann", "2025-05-10", 80)))
    wait(1m)
    _ = approved(secretary, joined("bo"), card_for("Bo", "2025-05-10", 80))
    tab = ann.open_tab("/claims/{id}")
    expect tab.texts(css(".at-stake h4")) == ["Snatch, 80 kg"]
    expect tab.texts(css(".at-stake p")) == [
      "That ties with Bo's 80 kg of 10 May 2025. The claim that was sent first holds it. That may be this one, but changing its card would count as sending it anew.",
    ]

    tab.click("Correct")
    expect tab.texts(css(".at-stake h4")) == ["Snatch, 80 kg"]
    tab.type("Club (optional)", "Anvil")
    expect tab.count(css(".at-stake")) == 0
  })
}

// Her page isn't told when a record's claim was sent, so it has to mark a same-day tie either way.
test "a claimant's page marks each record that approval would give her, and otherwise only a tie" {
  play(() => {
    (secretary, ann, bo) = (signed_in("admin"), joined("ann"), joined("bo"))
    record = card_for("Bo", "2025-05-11", 81, 101)
    (day, snatch, is_sent_first) = (each(10, 11, 12), each(80, 81, 82), each(true, false))
    if not is_sent_first { _ = approved(secretary, bo, record) }
    wait(1m)
    id = ann.send(Server.claims.send(card_for("Ann", "2025-05-{day}", snatch, 100)))
    wait(1m)
    if is_sent_first { _ = approved(secretary, bo, record) }

    at_stake = seen_by(secretary, id).value.stakes.filter(it => {
      it.sets_record or (it.date == record.date and it.kilos == record.bests().kilos(it.lift))
    })

    tab = ann.open_tab("/claims/{id}")
    expected = at_stake.map(it => "{it.lift.label}, {it.kilos else 0} kg")
    expect tab.texts(css(".at-stake h4")) == expected
    tab.click("Correct")
    expect tab.texts(css(".at-stake h4")) == expected
  })
}

test "a certificate is void while its record is cancelled, and valid again once that's restored" {
  play(() => {
    (secretary, ann) = (signed_in("admin"), joined("ann"))
    id = approved(secretary, ann, card_for("Ann", "2025-05-10", 80, 100))
    tab = ann.open_tab("/claims/{id}")
    expect not tab.is_visible("Correct") and not tab.is_visible("Take back")
    tab.click("Certificate for the Open snatch")
    expect tab.is_visible(
      "set the women's 69 kg Open record in the snatch with 80 kg, at County Open on 10 May 2025."
    )
    expect tab.texts(css(".load")) == ["80 kg"] and not tab.screen().contains("68.45")

    older = approved(secretary, joined("bo"), card_for("Bo", "2024-06-01", 85))
    expect becomes_true(
      15s,
      () => tab.is_visible("This snatch isn't a record in Open, so it has no certificate."),
    )
    tab.click("My claims")
    expect tab.texts(css("td div")) == [
      "Open snatch: certificate recalled",
      "Open clean and jerk: current record",
      "Open total: current record",
    ]

    withdraw_approval(secretary, older)
    tab.visit("/claims/{id}/certificates/snatch")
    expect tab.is_visible("Certificate of regional record")
    tab.visit("/claims/{id}/certificates/total")
    expect tab.texts(css(".load")) == ["80 kg", "100 kg"]
      and tab.screen().contains("total with 180 kg")
  })
}

test "a certificate that has been ticked off isn't asked for, until it's unticked" {
  play(() => {
    (secretary, ann) = (signed_in("admin"), joined("ann"))
    id = approved(secretary, ann, card_for("Ann", "2025-05-10", 80, 100))
    older = approved(secretary, joined("bo"), card_for("Bo", "2024-06-01", 85, 90))
    [recall] = secretary.send(Server.recalls.list()) else panic("only her snatch is recalled")
    secretary.send(returning(recall))
    tab = ann.open_tab("/claims")
    expect tab.texts(css("td div")) == [
      "Open snatch: certificate returned",
      "Open clean and jerk: current record",
      "Open total: current record",
    ]
    tab.click("Ann")
    expect tab.texts(css(".stakes .stamp"))[0] == "Certificate returned"
    expect not tab.screen().contains("please return")
      and not tab.is_visible("Certificate for the Open snatch")
    tab.visit("/claims/{id}/certificates/snatch")
    expect tab.is_visible("This snatch isn't a record in Open, so it has no certificate.")
      and not tab.is_visible("Print")

    secretary.send(Server.recalls.set_returned(id, :open, :snatch, recall.since, false))
    tab.visit("/claims/{id}")
    expect tab.texts(css(".stakes .stamp"))[0] == "Certificate recalled"
    expect tab.screen().contains("please return")

    secretary.send(returning(recall))
    withdraw_approval(secretary, older)
    tab.reload()
    expect tab.texts(css(".stakes .stamp"))[0] == "Current record"
    tab.click("Certificate for the Open snatch")
    expect tab.is_visible("Print")
  })
}

test "someone else's claim and its certificate aren't there" {
  play(() => {
    id = approved(signed_in("admin"), joined("ann"), card_for("Ann", "2025-05-10", 80))
    tab = joined("bo").open_tab("/claims/{id}{each("", "/correct", "/certificates/snatch")}")
    expect tab.is_visible("There's no such claim.")
  })
}

test "a claimant is told why each lift does or doesn't have a certificate" {
  play(() => {
    (secretary, ann, bo) = (signed_in("admin"), joined("ann"), joined("bo"))
    _ = approved(secretary, bo, card_for("Bo", "2023-03-04", 60, 105))
    id = approved(secretary, ann, card_for("Ann", "2025-05-10", 80, 100))
    _ = approved(secretary, bo, card_for("Bo", "2024-06-01", 85))
    tab = ann.open_tab("/claims/{id}")
    expect tab.texts(css(".stakes p")) == [
      "A lift that came first was at least as heavy, so please return the certificate.",
      "The record was already at least this heavy that day.",
      "Certificate for the Open total",
    ]

    withdraw_approval(secretary, id)
    tab.reload()
    expect tab.is_visible("The secretary withdrew her approval: The scales were wrong.")
    expect tab.texts(css(".stakes .stamp"))
      == ["Certificate recalled", "No record", "Certificate recalled"]
  })
}
