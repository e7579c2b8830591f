// The mark on a row that another waiting claim would beat.
import test_tabs { css }
import server/scenarios { wait }
import /share/card { BirthYear, Card, card_for }
import /src/account { joined, signed_in }
import /src/desk { approve_claim, approved, public_book, seen_by, withdraw_approval }
import /src/main { play }
import /src/people { invited }
import /src/recalls { outstanding }
import ./helpers { column, is_undecided, press, send_all }

with scenarios, test_tabs

test "a row is marked until the waiting claim that would beat it is decided" {
  play(() => {
    (secretary, moira, coach) =
      (signed_in("admin"), invited("moira", :secretary).0, joined("coach"))
    ids = send_all(coach, [
      card_for("Ann", "2025-05-10", 80, 100),
      card_for("Bo", "2025-05-10", 90, 110),
      Card { ..card_for("Eve", "2025-05-10", 95, 115), bodyweight: 76.20 },
    ])

    tab = secretary.open_tab("/desk")
    expect column(tab, "Lifter") == ["Ann Waiting rival", "Bo", "Eve"]
    is_approved = each(true, false)
    if is_approved {
      tab.click("Approve Bo's claim of 10 May 2025")
    } else {
      moira.send(Server.desk.decline(seen_by(moira, ids[1]), "No scoresheet."))
    }

    wait(3s)
    expect column(tab, "Lifter") == ["Ann", "Eve"]
    expect column(tab, "Would set")[0] == if is_approved { "0" } else { "3" }
    press(tab, "Approve Ann's claim of 10 May 2025")
    expect not is_undecided(coach, ids[0]) and outstanding(secretary).is_empty()
  })
}

test "a rival counts only for a record that the row would set, and doesn't stop a press" {
  play(() => {
    (secretary, coach) = (signed_in("admin"), joined("coach"))
    _ = approved(secretary, coach, card_for("Di", "2025-05-10", 90, 110))
    _ = send_all(coach, [card_for("Jo", "2025-06-01", 50, 60, born: 2009)])
    tab = secretary.open_tab("/desk")
    expect column(tab, "Would set") == ["6"]
    _ = send_all(coach, [card_for("Eve", "2025-05-10", 70, 85)])
    wait(3s)
    expect column(tab, "Lifter") == ["Eve", "Jo"]
    _ = send_all(coach, [card_for("Bo", "2025-05-10", 60, 75, born: 2009)])
    wait(3s)
    expect column(tab, "Lifter") == ["Eve", "Bo", "Jo Waiting rival"]

    press(tab, "Approve Jo's claim of 1 Jun 2025")
    expect public_book(:youth) == "Jo 50 / Jo 60 / Jo 110"
    expect public_book(:junior) == "Jo 50 / Jo 60 / Jo 110"
  })
}

test "a review warns of a rival unless its claim is approved, and only a waiting row is marked" {
  play(() => {
    secretary = signed_in("admin")
    ids = send_all(joined("coach"), [
      card_for("Bo", "2024-06-01", 90, 110),
      card_for("Ann", "2025-05-10", 80, 100),
    ])

    secretary.send(Server.desk.decline(seen_by(secretary, ids[1]), "No scoresheet."))
    tab = secretary.open_tab("/desk/{ids[1]}")
    warning: List<Text> = [
      "Another waiting claim would beat this one. Deciding that first may save you a recall.",
      "Bo, 1 Jun 2024 (waiting)",
    ]

    expect tab.texts(css(".is-caution p")) == warning
    press(tab, "Approve")
    expect public_book(:open) == "Ann 80 / Ann 100 / Ann 180" and tab.count(css(".is-caution")) == 0
    withdraw_approval(secretary, ids[1])
    wait(3s)
    expect tab.texts(css(".is-caution p")) == warning

    tab.visit("/desk?status=withdrawn")
    expect column(tab, "Lifter") == ["Ann"]
    expect column(tab, "Would set") == ["3"] and column(tab, "Would cancel") == ["0"]
  })
}

type Few = Int where 0 <= it <= 2

// There are few of each, so that claims often share a lifter, a day, a weight or a group.
data Drawn { name: Few, day: Few, snatch: Few, jerk: Few, born: Few, is_heavier: Bool, fate: Fate }
type Fate = waits | still_waits | is_approved | is_declined

fn Drawn.card(self) -> Card {
  (names, years): (List<Text>, List<BirthYear?>) = (["Gia", "Ivy", "Jo"], [none, 2009, 2007])
  Card {
    ..card_for(
      names[@name],
      "2025-05-1{@day}",
      80 + @snatch,
      [0, 100, 101][@jerk],
      born: years[@born],
    ),
    bodyweight: if @is_heavier { 76.20 } else { 68.45 },
  }
}

// A new warning on the review has no mark here, and so fails this.
const marks: [(Str, Str)] = [
  ("may be a duplicate", "Duplicate"),
  ("different year of birth", "Different year"),
  ("Another waiting claim would beat", "Waiting rival"),
]

test "each row has a mark for each warning on its review, and no other" (drawn: [Drawn; 7]) {
  set_time_limit(2m)
  play(() => {
    (secretary, coach) = (signed_in("admin"), joined("coach"))
    var waiting = List<Text>()
    for i, id in send_all(coach, drawn.map(it => it.card())) {
      match drawn[i].fate {
        :is_approved => approve_claim(secretary, id)
        :is_declined => secretary.send(Server.desk.decline(seen_by(secretary, id), "No."))
        else => waiting.push(id)
      }
    }

    (list, review) = (secretary.open_tab("/desk"), secretary.open_tab("/rules"))
    for id in waiting {
      review.visit("/desk/{id}")
      warnings = review.texts(css(".notice.is-caution"))
      expect list.texts(css("a[href='/desk/{id}'] ~ .stamp"))
        == warnings.map(text => Text(marks.first_where(it => text.contains(it.0))?.1 else text))
    }
  })
}
