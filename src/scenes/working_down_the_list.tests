import test_tabs { BrowserTab, css }
import server/scenarios { TestClient, wait }
import /share/card { Card, card_for }
import /src/account { joined, signed_in }
import /src/claims
import /src/main { play }

with scenarios, test_tabs

fn dis_card() -> Card { card_for("Di", "2025-01-01", 0, 85, born: 1985) }

// Sends each card a minute after the one before, and returns the claims' ids.
fn send_all(claimant: TestClient, cards: [Card]) -> List<Text> {
  cards.map(card => {
    wait(1m)
    claimant.send(Server.claims.send(card))
  })
}

// What each row has under one heading.
fn column(tab: BrowserTab, heading: Str) -> List<Text> {
  position = tab.texts(css("thead th")).find(heading) else panic("there's no such column")
  tab.texts(css("tbody td:nth-child({position + 1})"))
}

test "a waiting row has the numbers on the results sheet, which sort as numbers" {
  play(() => {
    _ = send_all(joined("coach"), [
      dis_card(),
      Card { ..card_for("Eve", "2025-05-10", 100, 0), bodyweight: 100.00 },
      Card { ..card_for("Fay", "2025-06-01", 69, 101, born: 2009), bodyweight: 76.20 },
    ])

    tab = signed_in("admin").open_tab("/desk")
    expect column(tab, "Bodyweight") == ["68.45", "100.00", "76.20"]
    expect column(tab, "Born") == ["1985", "–", "2009"]
    expect column(tab, "Snatch") == ["–", "100", "69"]
    expect column(tab, "Clean and jerk") == ["85", "–", "101"]
    expect column(tab, "Would set") == ["2", "1", "9"]

    tab.click("Snatch")
    expect column(tab, "Lifter") == ["Fay", "Eve", "Di"]
    tab.click("Bodyweight")
    expect column(tab, "Lifter") == ["Di", "Fay", "Eve"]
    tab.type("Search", "69")
    expect column(tab, "Lifter") == ["Di"]
  })
}

test "a row is marked as a duplicate, or as giving a different year" {
  play(() => {
    ivys = Card { ..card_for("Ivy", "2025-09-01", 60, 75, born: 2009), bodyweight: 56.00 }
    _ = send_all(joined("coach"), [
      card_for("Gia", "2025-05-10", 60, 75, born: 2008),
      card_for("Gia", "2025-08-01", 61, 76, born: 2009),
      ivys,
      ivys,
      card_for("Gia", "2025-10-01", 50),
    ])

    tab = signed_in("admin").open_tab("/desk")
    expect column(tab, "Lifter")
      == ["Gia Different year", "Gia Different year", "Ivy Duplicate", "Ivy Duplicate", "Gia"]
  })
}
