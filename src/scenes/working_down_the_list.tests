import calls { Seen }
import test_tabs { css }
import server/scenarios { anonymous, becomes_true, wait }
import /share/card { Card, attempts, card_for }
import /src/account { joined, signed_in }
import /src/claims
import /src/desk { approved, public_book, seen_by, withdraw_approval }
import /src/main { play }
import /src/recalls { outstanding }
import /src/sample
import /src/trays { listed_cases }
import ./cards { anns_card, approve_ann_and_bo, bos_card, cys_card, dis_card, jos_card }
import ./helpers { all_stored, column, send_all, tabs_of }

with scenarios, test_tabs

test "a waiting row has the numbers on the results sheet, which sort as numbers" {
  play(() => {
    _ = send_all(joined("coach"), [
      dis_card(),
      Card { ..card_for("Eve", "2025-05-10", 100, 0), bodyweight: 100.00 },
      Card { ..card_for("Fay", "2025-06-01", 69, 101, born: 2009), bodyweight: 76.20 },
    ])

    tab = signed_in("admin").open_tab("/desk")
    expect column(tab, "Bodyweight") == ["68.45", "100.00", "76.20"]
    expect column(tab, "Born") == ["1985", "–", "2009"]
    expect column(tab, "Snatch") == ["–", "100", "69"]
    expect column(tab, "Clean and jerk") == ["85", "–", "101"]
    expect column(tab, "Would set") == ["2", "1", "9"]

    tab.click("Snatch")
    expect column(tab, "Lifter") == ["Fay", "Eve", "Di"]
    tab.click("Bodyweight")
    expect column(tab, "Lifter") == ["Di", "Fay", "Eve"]
    tab.type("Search", "69")
    expect column(tab, "Lifter") == ["Di"]
  })
}

test "a row is marked as a duplicate, or as giving a different year, and can still be approved" {
  play(() => {
    ivys = Card { ..card_for("Ivy", "2025-09-01", 60, 75, born: 2009), bodyweight: 56.00 }
    _ = send_all(joined("coach"), [
      card_for("Gia", "2025-05-10", 60, 75, born: 2008),
      card_for("Gia", "2025-08-01", 61, 76, born: 2009),
      ivys,
      ivys,
      card_for("Gia", "2025-10-01", 50),
    ])

    tab = signed_in("admin").open_tab("/desk")
    expect column(tab, "Lifter") == [
      "Gia Different year",
      "Gia Different year",
      "Ivy Duplicate",
      "Ivy Duplicate Waiting rival",
      "Gia Waiting rival",
    ]

    tab.click("Approve Gia's claim of 10 May 2025")
    tab.click(css("tbody tr:nth-child(2) button"))
    expect column(tab, "Lifter") == ["Gia Different year", "Ivy Duplicate", "Gia"]
    expect tabs_of(tab) == "Waiting (3), Approved (2)"
  })
}

test "she approves a claim without leaving the desk, once, whatever the network does" {
  play(() => {
    ann = joined("ann")
    card = Card {
      ..anns_card(),
      snatch: attempts(85, 90, -93),
      clean_and_jerk: attempts(105, 110, -115),
    }

    id = ann.send(Server.claims.send(card))
    tab = signed_in("admin").open_tab("/desk")
    expect tab.texts(css("tbody td"))[4..].join(" ") == "68.45 – 90 110 3 0 Approve"

    tab.set_network(each(:ok, :lost_request(1), :lost_reply(1)))
    tab.click("Approve Ann's claim of 1 Jun 2023")
    expect becomes_true(45s, () => tab.is_visible("Ann's claim of 1 Jun 2023 is approved."))
    expect tab.address() == "/desk" and tabs_of(tab) == "Waiting (0), Approved (1)"
    expect public_book(:open) == "Ann 90 / Ann 110 / Ann 200"

    own = ann.open_tab("/claims/{id}")
    expect own.texts(css(".logbook span"))
      == ["This card was sent by ann.", "Approved by Records secretary."]
    expect own.count(css(".stakes a")) == 3
  })
}

test "the other rows follow each approval, and the next takes just one press too" {
  play(() => {
    (secretary, coach) = (signed_in("admin"), joined("coach"))
    _ = approved(secretary, coach, anns_card())
    ids = send_all(coach, [bos_card(), jos_card()])
    tab = secretary.open_tab("/desk")
    expect column(tab, "Would set") == ["6", "6"]
    tab.click("Approve Bo's claim of 10 May 2025")
    expect column(tab, "Lifter") == ["Jo"] and column(tab, "Would set") == ["0"]
    tab.click("Approve Jo's claim of 1 Jun 2025")

    jos = coach.send(Server.claims.details(ids[1]))
    expect jos.own.status is :approved and jos.standings.all(it => it.standing is :no_record)
    expect public_book(:youth) == "Bo 60 / Bo 75 / Bo 135"
    expect public_book(:junior) == "Bo 60 / Bo 75 / Bo 135"
  })
}

test "a double click approves one claim, and her search and sort stay" {
  play(() => {
    ids = send_all(joined("coach"), [
      Card { ..card_for("Eve", "2025-05-10", 95, 115), meet: "Harbour Cup", bodyweight: 76.20 },
      Card { ..card_for("Ann", "2025-05-10", 90, 110), meet: "Harbour Cup" },
      Card { ..card_for("Fay", "2025-03-01", 60, 75), meet: "Spring Open", bodyweight: 56.00 },
    ])

    secretary = signed_in("admin")
    tab = secretary.open_tab("/desk")
    tab.type("Search", "Harbour")
    tab.click("Lifter")
    expect column(tab, "Lifter") == ["Ann", "Eve"]
    tab.double_click("Approve Ann's claim of 10 May 2025")
    wait(5s)
    expect ids.map(id => secretary.send(Server.claims.details(id)).decisions.size) == [0, 1, 0]
    expect column(tab, "Lifter") == ["Eve"] and tabs_of(tab) == "Waiting (2), Approved (1)"
    expect tab.value("Search") == "Harbour"
      and tab.texts(css("th[aria-sort=ascending]")) == ["Lifter"]
  })
}

test "her filter stays, even when she has approved the last claim in its class" {
  play(() => {
    _ = send_all(joined("coach"), [
      anns_card(),
      bos_card(),
      Card { ..card_for("Eve", "2025-05-10", 95), bodyweight: 76.20 },
    ])

    tab = signed_in("admin").open_tab("/desk")
    tab.click("Filter by Class")
    tab.click("Women's 69 kg")
    tab.press("escape")
    tab.click("Approve Ann's claim of 1 Jun 2023")
    expect column(tab, "Lifter") == ["Bo"]
    tab.click("Approve Bo's claim of 10 May 2025")
    expect tab.count(css("tbody a")) == 0 and tabs_of(tab) == "Waiting (1), Approved (2)"
  })
}

test "she sees which records it would cancel, and whose, before it's approved" {
  play(() => {
    secretary = signed_in("admin")
    _ = approve_ann_and_bo(secretary, joined("bo"))
    _ = joined("cy").send(Server.claims.send(cys_card()))
    tab = secretary.open_tab("/desk")
    tab.double_click("Approve Cy's claim of 1 Jun 2024")
    expect tab.texts(css("dialog .lost li"))
      == ["Bo: Junior snatch, 60 kg, 10 May 2025", "Bo: Junior total, 135 kg, 10 May 2025"]
    tab.click("Not yet")
    expect outstanding(secretary).is_empty() and tabs_of(tab) == "Waiting (1), Approved (2)"

    tab.click("Approve Cy's claim of 1 Jun 2024")
    tab.click("Approve and recall")
    expect tab.is_visible("Cy's claim of 1 Jun 2024 is approved.")
      and tab.count(css("dialog[open]")) == 0
    expect outstanding(secretary) == ["Bo Junior snatch 60: Cy", "Bo Junior total 135: Cy"]
    expect public_book(:junior) == "Cy 65 / Cy 70, Bo 75 / Cy 135"
  })
}

test "only the Waiting tab has the button, and only a secretary has the list or its call" {
  play(() => {
    (secretary, ann) = (signed_in("admin"), joined("ann"))
    _ = approved(secretary, ann, bos_card())
    withdraw_approval(secretary, approved(secretary, ann, cys_card()))
    ids = send_all(ann, [anns_card(), jos_card()])
    secretary.send(Server.desk.decline(seen_by(secretary, ids[1]), "No scoresheet."))

    tab = secretary.open_tab("/desk")
    for label in ["Approved (1)", "Declined (1)", "Withdrawn (1)", "Waiting (1)"] {
      tab.click(label)
      expect tab.count(css("tbody a")) == 1
      expect tab.count(css("tbody button")) == if label == "Waiting (1)" { 1 } else { 0 }
    }

    approving = Server.desk.approve(Seen.of(listed_cases(secretary)[0]))
    for (outsider, refusal) in [(anonymous(), 401), (copy ann, 403)] {
      expect outsider.post_call(Server.trays.tray(:waiting)).status() == refusal
      expect outsider.post_call(approving).status() == refusal
    }

    tab.click("Ann")
    expect tab.address() == "/desk/{ids[0]}" and tab.texts(css(".chapter .stamp")) == ["Waiting"]
  })
}

test "while the sample is loaded, only its own claims can be approved" {
  play(() => {
    secretary = signed_in("admin")
    _ = joined("ann").send(Server.claims.send(anns_card()))
    secretary.send(Server.sample.load())
    tab = secretary.open_tab("/desk")
    expect tab.is_disabled("Approve Ann's claim of 1 Jun 2023")
    expect tab.count(css("tbody button:not([disabled])")) == 6
    tab.click("Remove the sample")
    tab.click("Remove it")
    tab.click("Approve Ann's claim of 1 Jun 2023")
    expect public_book(:open) == "Ann 90 / Ann 110 / Ann 200"
  })
}

test "every number and button is reached with no sideways scrolling, even beside a long name" {
  set_time_limit(2m)
  play(() => {
    (secretary, coach) = (signed_in("admin"), joined("coach"))
    _ = coach.send(Server.claims.send(dis_card()))
    tab = secretary.open_tab("/desk")
    tab.resize(390, 800)
    expect tab.texts(css("tbody td"))[4..].join(" ") == "68.45 1985 – 85 2 0 Approve"

    long = Card {
      ..card_for("W".repeat(80), "2024-06-01", 90, 110, born: 1985),
      meet: "M".repeat(80),
    }

    _ = send_all(coach, [
      long,
      long,
      Card { ..long, birth_year: 1984, category: :men, bodyweight: 150.00 },
    ])
    tab.reload()
    expect tab.count(css("tbody tr:nth-child(2) .stamp")) == 3
    for width in [360, 800, 1023, 1024, 1216, 1280, 390] {
      tab.resize(width, 800)
      expect not tab.overflows_horizontally(css("html"))
      expect not tab.overflows_horizontally(css(".waiting-list"))
      boxes = tab.bounding_boxes(css("tbody td, tbody button, tbody .stamp"))
      expect boxes.all(it => it.width > 0.0 and it.x >= 0.0 and it.x + it.width <= F64(width))
    }

    tab.click("Approve Di's claim of 1 Jan 2025")
    expect tabs_of(tab) == "Waiting (3), Approved (1)"
    wait(1s)
    tab.click(css("tbody tr:first-child button"))
    expect tab.count(css("dialog .lost li")) == 1
      and not tab.overflows_horizontally(css("dialog[open]"))
  })
}

test "the list's bodyweights and years of birth stay out of the browser's storage" {
  play(() => {
    _ = send_all(joined("coach"), [bos_card(), jos_card()])
    tab = signed_in("admin").open_tab("/desk")
    tab.set_network(each(:ok, :offline))
    tab.click("Approve Bo's claim of 10 May 2025")
    wait(5s)
    tab.hide()
    expect not all_stored(tab).contains("68.45") and not all_stored(tab).contains("2009")
  })
}
