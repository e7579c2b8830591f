import test_tabs { css, open_tab }
import server/scenarios { wait }
import /share/card { card_for }
import /src/account { joined, signed_in }
import /src/claims
import /src/desk { approve_claim, approved }
import /src/main { play }
import ./helpers { all_stored, fill_attempt, fill_card }

with scenarios, test_tabs

test "the form works out the class, and the records at stake on the day" {
  play(() => {
    (secretary, coach) = (signed_in("admin"), joined("coach"))
    _ = approved(secretary, coach, card_for("Ann", "2023-03-04", 80, 100))
    _ = approved(secretary, coach, card_for("Bea", "2025-05-10", 84, 110))
    tab = joined("dee").open_tab("/claim")
    fill_card(tab)
    expect tab.texts(css(".class-name")) == ["Class: Women's 69 kg"]
    expect tab.texts(css(".at-stake h4")) == ["Snatch, 84 kg", "Total, 184 kg"]
    expect tab.texts(css(".barbell .load")) == ["100 kg"]
    expect tab.texts(css(".stakes p")) == [
      "That's 4 kg more than Ann's 80 kg of 4 Mar 2023. It would cancel 1 record. It would be today's record.",
      "That equals Ann's 100 kg of 4 Mar 2023, and a record has to be heavier.",
      "That's 4 kg more than Ann's 180 kg of 4 Mar 2023. It would have stood until 10 May 2025.",
    ]

    tab.type("Date of the lifts", "2025-05-10")
    expect tab.count(css(".at-stake")) == 0
    expect tab.texts(css(".stakes p"))[..2].join(" ")
      == "That ties with Bea's 84 kg of 10 May 2025. The claim that was sent first holds it. That's 10 kg short of Bea's 110 kg of 10 May 2025."

    tab.type("Bodyweight in kg", "69.01")
    expect tab.texts(css(".class-name")) == ["Class: Women's 77 kg"]
    expect tab.count(css(".at-stake")) == 3
  })
}

test "the form shows the groups and each one's records at stake, as she types" {
  play(() => {
    _ = approved(signed_in("admin"), joined("ann"), card_for("Ann", "2023-06-01", 90, 110))
    tab = joined("bo").open_tab("/claim")
    fill_card(tab)
    tab.type("Date of the lifts", "2025-05-10")
    for position, ordinal in ["1st", "2nd", "3rd"] {
      fill_attempt(tab, "{ordinal} snatch", [57, 60, -62][position])
      fill_attempt(tab, "{ordinal} clean and jerk", [72, 75, -77][position])
    }

    expect tab.is_visible("Without a year of birth, only Open counts.")
    expect tab.texts(css(".group-name")) == ["Open"] and tab.count(css(".at-stake")) == 0

    tab.type("Year of birth (optional)", each("200", "2016", "1924", "1990.5"))
    expect tab.texts(css(".groups"))[0].starts_with("To find the age groups")
    expect tab.texts(css(".group-name")) == ["Open"]

    tab.type("Year of birth (optional)", "2005")
    expect tab.is_visible("At age 20, this counts in Open and Junior.")
    tab.type("Year of birth (optional)", "2009")

    // Her claim's page says the same, once it's sent.
    if each(false, true) { tab.click("Send to the secretary") }
    expect tab.texts(css(".group-name")) == ["Open", "Youth", "Junior"]
    expect tab.count(css("[data-group=open] .at-stake")) == 0
    for group in ["youth", "junior"] {
      expect tab.texts(css("[data-group={group}] .at-stake h4"))
        == ["Snatch, 60 kg", "Clean and jerk, 75 kg", "Total, 135 kg"]
    }
  })
}

test "each mistake on a card is explained, and nothing is sent" {
  play(() => {
    dee = joined("dee")
    tab = dee.open_tab("/claim")
    fill_card(tab)
    (field, typed, message) = each(
      ("2nd snatch", "80", "The bar has to go up after a good 80 kg."),
      ("2nd clean and jerk", "99", "The bar can't go down from 100 kg."),
      ("3rd snatch", "860", "Enter 20 to 300 kg."),
      ("Bodyweight in kg", "6.9", "Enter a bodyweight from 25 to 250 kg, such as 68.45."),
      ("Year of birth (optional)", "98765", "Enter a year, such as 1998."),
      ("Date of the lifts", "2027-03-05", "That day hasn't come yet."),
      ("Date of the lifts", "1924-06-01", "The record book begins in 1973."),
    )

    tab.type(field, typed)
    tab.click("Send to the secretary")
    expect tab.texts(css(".field-error")) == [message]
    expect tab.value("Meet") == "Harbour Cup" and dee.send(Server.claims.mine()).is_empty()
  })
}

test "a year that isn't whole or gives an impossible age is refused at its field, in a correction too" {
  play(() => {
    dee = joined("dee")
    card = card_for("Dee", "2025-05-10", 80, born: 1990)
    id = dee.send(Server.claims.send(card))
    is_correction = each(false, true)
    tab = dee.open_tab(if is_correction { "/claims/{id}/correct" } else { "/claim" })
    if not is_correction { fill_card(tab) }
    tab.type("Date of the lifts", each("2025-01-01", "2025-12-31"))
    (typed, message) = each(
      ("2016", "The lifter has to be 10 to 100 in the year of the lifts."),
      ("1924", "The lifter has to be 10 to 100 in the year of the lifts."),
      ("1990.5", "Enter a whole number."),
    )

    tab.type("Year of birth (optional)", typed)
    tab.click(if is_correction { "Send it again" } else { "Send to the secretary" })
    expect tab.texts(css(".field-error")) == [message]
      and tab.is_focused("Year of birth (optional)")
    expect dee.send(Server.claims.mine()).size == 1
    expect dee.send(Server.claims.details(id)).own.card == card
  })
}

test "a year of birth is shown on the card, and can be taken off it again" {
  play(() => {
    tab = joined("dee").open_tab("/claim")
    fill_card(tab)
    tab.type("Year of birth (optional)", "2008")
    tab.click("Send to the secretary")
    expect tab.texts(css(".born, .groups")) == ["2008, age 16", "Open, Youth, Junior"]
    tab.click("Correct")
    tab.type("Year of birth (optional)", "")
    tab.click("Send it again")
    expect tab.texts(css(".born, .groups")) == ["Not given", "Open"]
  })
}

test "a year of birth stays out of the browser's storage, though the other typing is kept" {
  play(() => {
    bo = joined("bo")
    id = bo.send(Server.claims.send(card_for("Bo", "2025-05-10", 60, born: 2008)))
    tab = bo.open_tab(each("/claim", "/claims/{id}/correct"))
    fill_card(tab)
    tab.type("Year of birth (optional)", "2009")
    if each(true, false) {
      tab.set_network(:offline)
      tab.click(css("form .primary"))
    }

    wait(5s)
    tab.hide()
    expect all_stored(tab).contains("Harbour Cup")
    expect not all_stored(tab).contains("2009") and not all_stored(tab).contains("2008")
  })
}

test "a claim is sent once, whatever the network does" {
  play(() => {
    dee = joined("dee")
    tab = dee.open_tab("/claim")
    fill_card(tab)
    tab.set_network(each(:ok, :lost_request(1), :lost_reply(1), :repeat(5s)))
    tab.click("Send to the secretary")
    wait(45s)
    sent = dee.send(Server.claims.mine())
    expect sent.size == 1 and tab.address() == "/claims/{sent[0].id}"
  })
}

test "a coach who has too many claims waiting is told so, and keeps the card" {
  play(() => {
    coach = joined("coach")
    for _ in 0..200 {
      _ = coach.send(Server.claims.send(card_for("Ann", "2025-05-10", 80)))
    }

    tab = coach.open_tab("/claim")
    fill_card(tab)
    tab.click("Send to the secretary")
    expect tab.screen().contains("You have 200 claims that are waiting or declined.")
    expect tab.value("Meet") == "Harbour Cup"

    approve_claim(signed_in("admin"), coach.send(Server.claims.mine())[0].id)
    tab.click("Send to the secretary")
    expect coach.send(Server.claims.mine())[0].lifter == "Dee"
  })
}

test "a visitor is asked to sign in first" {
  play(() => { expect open_tab("/claim").is_visible("Sign in to claim") })
}
