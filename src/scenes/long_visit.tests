// Plays long random visits to the desk, while other people work. A press has to be stopped just
// when someone else has changed the row since she first saw it, or was last told to check it.
// That's judged by the cards that are sent and the public histories, and by nothing that the list
// uses.
import random
import test_tabs { BrowserTab, css, role }
import server/scenarios { TestClient, anonymous, wait }
import /share/card { BirthYear, Card, card_for }
import /share/steps { History }
import /src/account { joined, signed_in }
import /src/claims
import /src/desk { approve_claim, seen_by, withdraw_approval }
import /src/main { play }
import /src/people { invited }
import /src/recalls { outstanding }
import /src/records
import ./helpers { correct, is_undecided, press, was_stopped }

with scenarios, test_tabs

const birth_years: [BirthYear?] = [2009, 1985, none]

data Row { id: Text, card: Card, is_changed: Bool = false }

// A visit takes ten seconds or so. To try more of them, raise this.
type Seed = u64 where it < 16

type LongVisit {
  tab: BrowserTab,
  moira: TestClient,
  coach: TestClient,
  rng: random.Rng,
  rows: List<Row> = [],
  approved: List<Text> = [],
  sent: Int = 0,
}

test "through a long visit, she's stopped once on just the rows that others change" (seed: Seed) {
  set_time_limit(5m)
  play(() => {
    var visit = LongVisit {
      tab: signed_in("admin").open_tab("/desk"),
      moira: invited("moira", :secretary).0,
      coach: joined("coach"),
      rng: random.new(seed),
    }

    for _ in 0..24 {
      while visit.rows.size < 4 { visit.send() }
      wait(3s)  // for the list to show them
      match visit.rng.below(6) {
        0 => visit.someone_works()
        1 => visit.look_away()
        2 | 3 => visit.press_ahead()
        else => visit.press_any()
      }
    }
  })
}

// There are few days and weights, so that ties and cancellations are common.
fn LongVisit.any_card(edit self, lifter: Str) -> Card {
  (day, snatch, born) = (@rng.below(4), 80 + @rng.below(4), birth_years[@rng.below(3)])
  Card {
    ..card_for(lifter, "2025-05-1{day}", snatch, born: born),
    bodyweight: if @rng.below(6) == 0 { 76.20 } else { 68.45 },
  }
}

fn LongVisit.send(edit self) {
  @sent += 1
  card = @any_card("Lifter {@sent}")
  @rows.push(Row { id: @coach.send(Server.claims.send(card)), card })
}

// Each kind of change is sometimes undone straight away.
fn LongVisit.someone_works(edit self) {
  (position, is_undone) = (@rng.below(@rows.size), @rng.below(3) == 0)
  Row { id, card, .. } = copy @rows[position]
  match @rng.below(3) {
    0 => {
      @correct_row(position, @any_card(card.lifter))
      if is_undone { @correct_row(position, card) }
    }
    1 if not @approved.is_empty() => {
      earlier = copy @approved[@rng.below(@approved.size)]
      @moira_decides(earlier)
      if is_undone { @moira_decides(earlier) }
    }
    else => {
      _ = @rows.remove(position)
      @moira_decides(id)
      if is_undone { @moira_decides(id) }
    }
  }
}

fn LongVisit.correct_row(edit self, position: Int, card: Card) {
  correct(@coach, @rows[position].id, card)
  edit row = @rows[position]
  if card != row.card { row = Row { id: row.id, card, is_changed: true } }
}

// She withdraws the claim's approval if it has one, and otherwise approves it.
fn LongVisit.moira_decides(edit self, id: Str) {
  before = @rows.map(it => histories_of(it.card))
  if @approved.find(id) is some(position) {
    withdraw_approval(@moira, @approved.remove(position))
  } else {
    approve_claim(@moira, id)
    @approved.push(id)
  }

  for i, histories in before {
    if histories_of(@rows[i].card) != histories { @rows[i].is_changed = true }
  }

  wait(2s)
}

fn histories_of(card: Card) -> List<History> {
  card.groups().flat_map(
    group => anonymous().send(Server.records.histories(card.weight_class(), group: group))
  )
}

// Someone works while the rows are out of view, or the page isn't following changes.
fn LongVisit.look_away(edit self) {
  way = @rng.below(4)
  match way {
    0 => @tab.type("Search", "Zed")
    1 => @tab.click(css("[role=tab]:nth-child(2)"))
    2 => @tab.hide()
    else => @tab.set_network(:offline)
  }

  wait(1s)
  @someone_works()
  match way {
    0 => @tab.type("Search", "")
    1 => @tab.click(css("[role=tab]:nth-child(1)"))
    2 => @tab.show()
    else => @tab.set_network(:ok)
  }

  wait(10s)
}

fn button(row: Row) -> Text {
  "Approve {row.card.lifter}'s claim of {row.card.date.day} May 2025"
}

fn LongVisit.is_asking(self) -> Bool { @tab.count(css("dialog[open]")) > 0 }

// The page drops a click on a button that has only just moved, and a message can cover one.
fn let_the_list_settle() { wait(6s) }

fn LongVisit.press_any(edit self) {
  (row, recalled) = (copy @rows[@rng.below(@rows.size)], outstanding(@moira).size)
  let_the_list_settle()
  press(@tab, button(row))
  shown = @tab.count(css("dialog .lost li"))
  if @is_asking() { press(@tab, "Approve and recall") }
  expect was_stopped(@tab) == row.is_changed
  expect outstanding(@moira).size == recalled + if row.is_changed { 0 } else { shown }
  if @is_asking() { press(@tab, "Not yet") }
  @check_pressed(row)
}

// She presses three rows before the first is answered, and confirms no recall.
fn LongVisit.press_ahead(edit self) {
  var chosen = copy @rows, pressed = List<Row>()
  @rng.shuffle(edit chosen)
  recalled = outstanding(@moira).size
  let_the_list_settle()
  @tab.set_network(:late_request(1900ms), optional: true)
  for row in chosen[..3] {
    @tab.click(button(row))
    if @is_asking() { @tab.press("escape") } else { pressed.push(row) }
    wait(600ms)
  }

  wait(10s)
  @tab.set_network(:ok)
  expect was_stopped(@tab) == pressed.any(it => it.is_changed)
  expect @tab.count(role(:alert)) == pressed.count(it => it.is_changed)
  expect outstanding(@moira).size == recalled

  // Her earlier presses may have set records that a later one would cancel.
  asked = pressed.filter(it => @tab.count(css("dialog h2", text: "{button(it)}?")) == 1)
  for row in pressed {
    if asked.has(row) {
      expect not row.is_changed and is_undecided(@coach, row.id)
      expect seen_by(@moira, row.id).value.stakes.any(it => not it.displaced.is_empty())
      @tab.press("escape")
    } else {
      @check_pressed(row)
    }
  }

  // The page keeps a refusal that she may not have read, until she dismisses it.
  for _ in 0..@tab.count(role(:alert)) { press(@tab, css("[role=alert]:first-child button")) }
}

fn LongVisit.check_pressed(edit self, row: Row) {
  expect is_undecided(@coach, row.id) == row.is_changed
  position = @rows.find(row) else panic("she pressed one of the rows")
  if row.is_changed {
    @rows[position].is_changed = false
  } else {
    @approved.push(@rows.remove(position).id)
  }
}
