import test_tabs { css }
import server/scenarios { TestClient }
import /share/card { Card, card_for }
import /src/account { joined, signed_in }
import /src/desk { approved, public_book, withdraw_approval }
import /src/main { play }
import /src/recalls { outstanding }

with scenarios, test_tabs

// Bo is Youth and Junior, and Cy is only Junior. Neither comes near Ann's Open records.
pub fn anns_card() -> Card { card_for("Ann", "2023-06-01", 90, 110) }
pub fn bos_card() -> Card { card_for("Bo", "2025-05-10", 60, 75, born: 2009) }
pub fn cys_card() -> Card { card_for("Cy", "2024-06-01", 65, 70, born: 2005) }

// Returns the id of Bo's claim.
pub fn approve_ann_and_bo(secretary: TestClient, bo: TestClient) -> Text {
  _ = approved(secretary, joined("ann"), anns_card())
  approved(secretary, bo, bos_card())
}

test "each record has its own certificate, which names its group and not the year or the age" {
  play(() => {
    bo = joined("bo")
    id = approve_ann_and_bo(signed_in("admin"), bo)
    expect public_book(:open) == "Ann 90 / Ann 110 / Ann 200"
    expect public_book(:youth) == "Bo 60 / Bo 75 / Bo 135"
    expect public_book(:junior) == "Bo 60 / Bo 75 / Bo 135"

    tab = bo.open_tab("/claims/{id}")
    expect tab.count(css(".stakes a")) == 6
    for group in ["Youth", "Junior"] {
      for (lift, kilos) in [("snatch", 60), ("clean and jerk", 75), ("total", 135)] {
        tab.click("Certificate for the {group} {lift}")
        expect tab.is_visible(
          "set the women's 69 kg {group} record in the {lift} with {kilos} kg, at County Open on 10 May 2025."
        )
        printed = tab.texts(css(".certificate")).join("")
        expect not printed.contains("2009") and not printed.contains("16")
        tab.back()
      }
    }

    tab.visit("/claims/{id}/certificates/snatch{each("", "?group=masters_35")}")
    expect tab.screen().contains("so it has no certificate") and not tab.is_visible("Print")
  })
}

test "a lift loses Junior and keeps Youth, and each recall is ticked off and restored by itself" {
  play(() => {
    (secretary, bo) = (signed_in("admin"), joined("bo"))
    id = approve_ann_and_bo(secretary, bo)
    cys = approved(secretary, joined("cy"), cys_card())
    expect outstanding(secretary) == ["Bo Junior snatch 60: Cy", "Bo Junior total 135: Cy"]
    expect public_book(:junior) == "Cy 65 / Cy 70, Bo 75 / Cy 135"

    desk = secretary.open_tab("/recalls")
    expect desk.texts(css("tbody td")).has("Junior total, 135 kg Women's 69 kg, 10 May 2025")
    desk.click("Got it back: Bo's 60 kg Junior snatch")
    tab = bo.open_tab("/claims")
    expect tab.texts(css("td div")) == [
      "Youth snatch: current record",
      "Youth clean and jerk: current record",
      "Youth total: current record",
      "Junior snatch: certificate returned",
      "Junior clean and jerk: current record",
      "Junior total: certificate recalled",
    ]

    tab.click("Bo")
    expect tab.texts(css(".stakes li:has(.is-returned) h4")) == ["Junior snatch, 60 kg"]
    tab.click("Certificate for the Youth snatch")
    expect tab.is_visible("Print")
    tab.visit("/claims/{id}/certificates/snatch?group=junior")
    expect tab.is_visible("This snatch isn't a record in Junior, so it has no certificate.")

    withdraw_approval(secretary, cys)
    tab.visit("/claims/{id}")
    expect tab.count(css(".stakes a")) == 6
    expect outstanding(secretary) == [
      "Cy Junior clean_and_jerk 70: withdrawn",
      "Cy Junior snatch 65: withdrawn",
      "Cy Junior total 135: withdrawn",
    ]
  })
}
