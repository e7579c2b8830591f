// The steps and questions that several scenes share. A scene imports from here and from
// cards.tests, and never from another scene.
import calls { Edit }
import test_tabs { BrowserTab, TabStorageArea, css }
import server/scenarios { TestClient, wait }
import /share/card { Card }
import /src/claims

// ## A claimant

// Sends each card a minute after the one before, and returns the claims' ids.
pub fn send_all(claimant: TestClient, cards: [Card]) -> List<Text> {
  cards.map(card => {
    wait(1m)
    claimant.send(Server.claims.send(card))
  })
}

// Waits afterward, for an open desk to show it.
pub fn correct(coach: TestClient, id: Str, card: Card) {
  saved = coach.send(Server.claims.details(id)).own.card
  _ = coach.send(Server.claims.correct(id, Edit.of(saved, card)))
  wait(2s)
}

pub fn is_undecided(coach: TestClient, id: Str) -> Bool {
  coach.send(Server.claims.details(id)).decisions.is_empty()
}

// Fills in Dee's card, on which the best lifts are 84 and 100 kg.
pub fn fill_card(tab: BrowserTab) {
  tab.type("Lifter's name", "Dee")
  tab.click("Women")
  tab.type("Bodyweight in kg", "69")
  tab.type("Meet", "Harbour Cup")
  tab.type("Date of the lifts", "2024-06-01")
  for position, ordinal in ["1st", "2nd", "3rd"] {
    fill_attempt(tab, "{ordinal} snatch", [80, 84, -86][position])
    fill_attempt(tab, "{ordinal} clean and jerk", [-100, 100, -105][position])
  }
}

pub fn fill_attempt(tab: BrowserTab, name: Str, signed: Int) {
  tab.type(name, "{signed.abs()}")
  tab.click(if signed > 0 { "{name} good" } else { "{name} missed" })
}

// ## A page

pub fn press(tab: BrowserTab, target: Str) {
  tab.click(target)
  wait(1s)
}

// What each row has under one heading.
pub fn column(tab: BrowserTab, heading: Str) -> List<Text> {
  position = tab.texts(css("thead th")).find(heading) else panic("there's no such column")
  tab.texts(css("tbody td:nth-child({position + 1})"))
}

// The labels of the desk's Waiting and Approved tabs.
pub fn tabs_of(tab: BrowserTab) -> Text { tab.texts(css("[role=tab]"))[..2].join(", ") }

// Whether she has been told to check a claim again. A review may stop her before the server does,
// in words of its own.
pub fn was_stopped(tab: BrowserTab) -> Bool {
  is_review = tab.address().starts_with("/desk/")
  tab.screen().contains(if is_review { "changed since" } else { "changed since you looked" })
}

pub fn all_stored(tab: BrowserTab) -> Text {
  areas: [TabStorageArea] = [:local, :session, :device, :tab, :unsent]
  areas.flat_map(area => tab.stored_keys(area).filter_map(key => tab.stored(area, key))).join(" ")
}
