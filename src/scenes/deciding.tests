import test_tabs { css }
import server/scenarios { becomes_true, wait }
import /share/card { Card, card_for }
import /src/account { joined, signed_in }
import /src/claims
import /src/desk { approved, public_steps }
import /src/main { play }
import /src/recalls { outstanding }
import /src/sample
import ./cards { late_claim }
import ./helpers { column, was_stopped }

with scenarios, test_tabs

test "she sees the claim in each staircase, and whose certificate she'd recall" {
  play(() => {
    secretary = signed_in("admin")
    tab = secretary.open_tab("/desk/{late_claim(secretary, joined("coach"))}")
    expect tab.texts(css("figcaption")) == [
      "Fig. 5.1 Snatch, 84 kg. That's 4 kg more than Ann's 80 kg of 1 Jan 2023.",
      "Fig. 5.2 Clean and jerk, 98 kg. That's 2 kg short of Ann's 100 kg of 1 Jan 2023.",
      "Fig. 5.3 Total, 182 kg. That's 2 kg more than Ann's 180 kg of 1 Jan 2023.",
      "Fig. 5.4 The bar at the best snatch, and at the best clean and jerk.",
    ]

    expect tab.texts(css(".load")) == ["84 kg", "98 kg"]

    // A year is 108 across from 50, and a kilogram is 20 up from 240, which is 78 kg.
    expect tab.attribute(css("[data-lift=snatch] .stairs"), "d")
      == "M50 240H50V200H266V160H374V60H590"
    expect tab.attribute(css("[data-lift=snatch] .new-stairs"), "d")
      == "M50 240H50V200H158V120H374V60H590"
    expect tab.attribute(css("[data-lift=snatch] .bob"), "d") == "M158 112l7 8l-7 8l-7 -8Z"
    expect tab.texts(css(".displaced text")) == ["82"]
    expect tab.count(css("[data-lift=clean_and_jerk] .new-stairs")) == 0

    expect tab.texts(css(".gained li"))
      == ["Dee: Open snatch, 84 kg, 1 Jan 2024", "Dee: Open total, 182 kg, 1 Jan 2024"]
    expect tab.texts(css(".lost li")) == ["Bea: Open snatch, 82 kg, 1 Jan 2025"]
  })
}

test "she approves after a warning, and then withdraws, which restores the record" {
  play(() => {
    secretary = signed_in("admin")
    tab = secretary.open_tab("/desk/{late_claim(secretary, joined("coach"))}")
    tab.click("Approve")
    expect tab.is_visible("You'll have to get certificates back from Bea.")
    tab.click("Not yet")
    expect outstanding(secretary).is_empty()
    tab.click("Approve")
    tab.set_network(each(:ok, :lost_reply(1)))
    tab.click("Approve and recall")
    wait(45s)
    expect public_steps(:snatch) == ["Ann 80", "Dee 84", "Cat 87"]
    expect tab.texts(css(".gained li")) == ["Bea: Open snatch, 82 kg, 1 Jan 2025"]
      and tab.count(css(".lost li")) == 2

    tab.click("Withdraw approval")
    tab.type("Reason, which the claimant will see", " ")
    tab.click("Withdraw it")
    expect tab.is_visible("Give a reason, in up to 500 characters.")
    tab.type("Reason, which the claimant will see", "The meet wasn't sanctioned.")
    tab.click("Withdraw it")
    expect tab.is_visible("Withdrawn") and not tab.is_visible("Withdraw it")
    expect public_steps(:snatch) == ["Ann 80", "Bea 82", "Cat 87"]
  })
}

test "she's shown each lifter's recalls together, and the Approved tab counts what's left" {
  play(() => {
    (secretary, coach) = (signed_in("admin"), joined("coach"))
    _ = approved(secretary, coach, card_for("Cy", "2023-06-01", 80, 100))
    _ = approved(secretary, coach, card_for("Bo", "2024-06-01", 82, 110))
    id = coach.send(Server.claims.send(card_for("Ann", "2022-06-01", 85, 105)))
    tab = secretary.open_tab("/desk/{id}")
    expect tab.texts(css(".lost li")) == [
      "Bo: Open snatch, 82 kg, 1 Jun 2024",
      "Cy: Open snatch, 80 kg, 1 Jun 2023",
      "Cy: Open clean and jerk, 100 kg, 1 Jun 2023",
      "Cy: Open total, 180 kg, 1 Jun 2023",
    ]

    tab.click("Approve")
    expect tab.is_visible("Cancel 4 records?")
    expect tab.is_visible("You'll have to get certificates back from Cy and Bo.")
    tab.click("Approve and recall")

    tab.visit("/desk?status=approved")
    expect column(tab, "Lifter") == ["Bo", "Cy", "Ann"]
    expect column(tab, "Records set") == ["2", "0", "3"]
    expect column(tab, "Displaces") == ["0", "0", "4"]
  })
}

test "her press is stopped once if another approval has changed what it would cancel" {
  play(() => {
    (secretary, coach) = (signed_in("admin"), joined("coach"))
    tab = secretary.open_tab(
      "/desk/{coach.send(Server.claims.send(card_for("Dee", "2024-01-01", 90)))}"
    )
    expect tab.is_visible("It cancels no record, so there's no certificate to recall.")
    _ = approved(secretary, coach, card_for("Bea", "2025-01-01", 82))
    expect becomes_true(15s, () => tab.count(css(".lost li")) == 1)
    tab.click("Approve")
    tab.click("Approve and recall")
    expect was_stopped(tab) and public_steps(:snatch) == ["Bea 82"]
    tab.click("Approve")
    tab.click("Approve and recall")
    expect public_steps(:snatch) == ["Dee 90"]
  })
}

test "she's told of a duplicate and of an earlier rival, and declines the duplicate" {
  play(() => {
    (secretary, coach) = (signed_in("admin"), joined("coach"))
    _ = coach.send(Server.claims.send(card_for("Ann", "2023-01-01", 90)))
    _ = coach.send(Server.claims.send(card_for("Bea", "2023-01-01", 83)))
    _ = coach.send(Server.claims.send(Card { ..card_for("Hal", "2023-06-03", 99), category: :men }))
    _ = coach.send(Server.claims.send(card_for("Cat", "2025-01-01", 95)))
    _ = coach.send(Server.claims.send(card_for("dee ", "2024-01-01", 82)))
    tab = secretary.open_tab(
      "/desk/{coach.send(Server.claims.send(card_for("Dee", "2024-01-01", 84)))}"
    )
    expect tab.texts(css(".is-caution a"))
      == ["dee , 1 Jan 2024 (waiting)", "Ann, 1 Jan 2023 (waiting)"]
    tab.click("Decline")
    tab.type("Reason, which the claimant will see", "Sent twice.")
    tab.click("Decline it")
    expect tab.is_visible("Declined by Records secretary: Sent twice.")
    tab.click("Next waiting claim")
    expect tab.texts(css("h1")) == ["Cat"]
    tab.click("Next waiting claim")
    expect tab.texts(css("h1")) == ["Ann"]
  })
}

test "a real claim's screen says that the sample has to be removed first, and leads there" {
  play(() => {
    secretary = signed_in("admin")
    id = joined("ann").send(Server.claims.send(card_for("Ann", "2025-05-10", 80, 100)))
    secretary.send(Server.sample.load())
    tab = secretary.open_tab("/desk/{id}")
    expect tab.is_visible("Remove the sample first, on the secretary's desk.")
    expect tab.is_disabled("Approve") and not tab.is_disabled("Decline")
    tab.click("Next waiting claim")
    expect not tab.is_disabled("Approve") and not tab.screen().contains("Remove the sample")

    tab.back()
    tab.click("secretary's desk")
    tab.click("Remove the sample")
    tab.click("Remove it")
    tab.click("Ann")
    tab.click("Approve")
    expect public_steps(:total) == ["Ann 180"]
  })
}
