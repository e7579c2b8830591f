import test_tabs { css, open_tab }
import server/scenarios
import /share/card { card_for }
import /src/account { joined, sign_in_by_form, signed_in }
import /src/claims
import /src/desk { approve_claim, withdraw_approval }
import /src/main { play }
import ./cards { late_claim }

with scenarios, test_tabs

test "the desk lists each claim under its status, with what it would set and cancel" {
  play(() => {
    (secretary, coach) = (signed_in("admin"), joined("coach"))
    _ = late_claim(secretary, coach)
    _ = coach.send(Server.claims.send(card_for("Eve", "2023-06-03", 87)))
    tab = secretary.open_tab("/sign-in")
    expect tab.address() == "/desk" and tab.texts(css(".to-do")) == ["2"]
    expect tab.texts(css("[role=tab]"))
      == ["Waiting (2)", "Approved (3)", "Declined (0)", "Withdrawn (0)"]
    expect tab.texts(css("tbody td")) == [
      "Eve", "Women's 69 kg", "County Open", "3 Jun 2023", "68.45", "–", "87", "–", "1", "2",
      "Approve", "Dee Waiting rival", "Women's 69 kg", "County Open", "1 Jan 2024", "68.45", "–",
      "84", "98", "2", "1", "Approve",
    ]

    tab.click("Approved (3)")
    expect tab.texts(css("tbody a")) == ["Cat", "Bea", "Ann"]
    tab.click("Declined (0)")
    expect tab.is_visible("No claim is declined.") and not tab.is_visible("Load the sample")
  })
}

test "she loads the sample and removes it again" {
  play(() => {
    tab = signed_in("admin").open_tab("/desk")
    tab.click("Load the sample")
    expect tab.count(css("tbody a")) == 6
    tab.click("Remove the sample")
    tab.click("Remove it")
    expect tab.is_visible("Approved (0)") and tab.is_visible("Load the sample")
  })
}

test "the example in README.md runs as shown" {
  play(() => {
    tab = open_tab("/desk")
    sign_in_by_form(tab, "admin", "a-password")
    tab.click("Load the sample")
    expect tab.count(css("tbody a")) == 6
    tab.click(css("tbody tr:first-child a", text: "Hana Quarrie"))
    expect tab.screen().contains("It cancels 8 records.")
    tab.click("Approve")
    tab.click("Approve and recall")
    tab.click(css("a[href='/recalls']"))
    expect tab.texts(css("tbody td"))
      .chunks(5)
      .any(
        row => row[..3] == [
          "Bryony Cartmel Claimed by a sample coach",
          "Open snatch, 76 kg Women's 69 kg, 11 Mar 2025",
          "Hana Quarrie lifted 78 kg on 19 Mar 2022",
        ]
      )
  })
}

test "she ticks off a recalled certificate, and a withdrawal changes the list" {
  play(() => {
    secretary = signed_in("admin")
    late = late_claim(secretary, joined("coach"))
    approve_claim(secretary, late)
    tab = secretary.open_tab("/recalls")
    expect tab.texts(css(".to-do")) == ["1"]
    expect tab.texts(css("tbody td")) == [
      "Bea Claimed by coach",
      "Open snatch, 82 kg Women's 69 kg, 1 Jan 2025",
      "Dee lifted 84 kg on 1 Jan 2024",
      "1 Mar 2027",
      "Got it back",
    ]

    tab.click("Got it back: Bea's 82 kg Open snatch")
    expect tab.is_visible("There's no certificate to get back.") and tab.count(css(".to-do")) == 0
    tab.click("Undo: Bea's 82 kg Open snatch")
    expect tab.is_visible("Got it back")

    withdraw_approval(secretary, late)
    tab.reload()
    expect tab.texts(css("tbody a")) == ["Dee", "Dee"]
      and tab.is_visible("The approval was withdrawn")
  })
}

test "a lifter isn't offered the secretary's screens, and is refused them" {
  play(() => {
    tab = joined("ann").open_tab(each("/desk", "/desk/1", "/recalls", "/people"))
    expect tab.texts(css("h1")) == ["You don't have permission to do that."]
    expect not tab.is_visible("Desk") and not tab.is_visible("Recalls")
  })
}
