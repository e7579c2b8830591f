// When a press on the desk's list is stopped, because someone else has changed the row.
import calls { Seen }
import test_tabs { BrowserTab, css }
import server/scenarios { TestClient, kill, start, wait }
import /share/card { Card, card_for }
import /src/account { joined, signed_in }
import /src/claims
import /src/desk {
  approve_claim, approved, groups_in_use, public_book, public_steps, seen_by, withdraw_approval,
}
import /src/main { play }
import /src/people { invited }
import /src/recalls { outstanding }
import /src/sample
import ./cards { anns_card, approve_ann_and_bo, bos_card, cys_card, dis_card, jos_card }
import ./helpers { column, correct, is_undecided, press, send_all, tabs_of, was_stopped }

with scenarios, test_tabs

fn anns_2010_card(snatch: Int = 60) -> Card { card_for("Ann", "2010-06-01", snatch, snatch + 15) }
fn bos_2011_card() -> Card { card_for("Bo", "2011-06-01", 62, 77) }

const approve_ann_2010 = "Approve Ann's claim of 1 Jun 2010"
const approve_bo_2011 = "Approve Bo's claim of 1 Jun 2011"

// ## What stops her

// Someone's change is saved just before her press is. The list has either shown it by the time she
// presses, or hasn't yet heard of it.
fn press_after(tab: BrowserTab, target: Str, is_shown: Bool, change: fn()) {
  if not is_shown {
    tab.set_network(:late_request(5s))
    tab.click(target)
  }

  change()
  wait(15s)
  if is_shown { tab.click(target) }
  wait(1s)
}

fn correct_bo(coach: TestClient, id: Str) {
  correct(coach, id, Card { ..bos_card(), bodyweight: 62.00 })
}

test "a card that was corrected after she checked it is only approved at a second press" {
  play(() => {
    coach = joined("coach")
    id = coach.send(Server.claims.send(bos_card()))
    tab = signed_in("admin").open_tab("/desk")
    press_after(
      tab,
      "Approve Bo's claim of 10 May 2025",
      each(true, false),
      () => correct_bo(coach, id),
    )
    expect was_stopped(tab) and column(tab, "Bodyweight") == ["62.00"]
    expect is_undecided(coach, id)
    tab.click("Approve Bo's claim of 10 May 2025")
    expect public_book(:youth) == "Bo 60 / Bo 75 / Bo 135"
  })
}

test "a record that she hasn't seen is never cancelled, though the row showed none" {
  play(() => {
    (secretary, moira, coach) =
      (signed_in("admin"), invited("moira", :secretary).0, joined("coach"))
    _ = approved(secretary, coach, anns_card())
    ids = send_all(coach, [cys_card(), bos_card()])
    tab = secretary.open_tab("/desk")
    expect column(tab, "Would cancel") == ["0", "0"]
    is_shown = each(true, false)
    press_after(
      tab,
      "Approve Cy's claim of 1 Jun 2024",
      is_shown,
      () => approve_claim(moira, ids[1]),
    )
    if is_shown { tab.click("Approve and recall") }
    expect was_stopped(tab) and outstanding(secretary).is_empty()

    wait(1s)
    if not is_shown { tab.click("Approve Cy's claim of 1 Jun 2024") }
    expect tab.count(css("dialog .lost li")) == 2
    tab.click("Approve and recall")
    expect outstanding(secretary) == ["Bo Junior snatch 60: Cy", "Bo Junior total 135: Cy"]
  })
}

test "a record that's set while she's being asked stops her, and is shown" {
  play(() => {
    (secretary, moira, coach) =
      (signed_in("admin"), invited("moira", :secretary).0, joined("coach"))
    _ = approve_ann_and_bo(secretary, joined("bo"))
    ids = send_all(coach, [cys_card(), card_for("Fay", "2025-09-01", 62, born: 2006)])
    tab = secretary.open_tab("/desk")
    tab.click("Approve Cy's claim of 1 Jun 2024")
    press_after(tab, "Approve and recall", each(true, false), () => approve_claim(moira, ids[1]))
    expect was_stopped(tab) and outstanding(secretary).is_empty()
    expect tab.texts(css("dialog .lost li")).has("Fay: Junior snatch, 62 kg, 1 Sep 2025")
    tab.click("Approve and recall")
    expect outstanding(secretary).size == 3
  })
}

test "her own approval doesn't hide another's change to a row, which only counts in its groups" {
  play(() => {
    (secretary, moira, coach) =
      (signed_in("admin"), invited("moira", :secretary).0, joined("coach"))
    _ = approved(secretary, coach, anns_card())
    ids = send_all(coach, [bos_card(), jos_card(), dis_card(), card_for("Eve", "2026-02-07", 95)])
    tab = secretary.open_tab("/desk")
    change = each("Bo's card", "Youth", "Masters")
    match change {
      "Bo's card" => correct_bo(coach, ids[0])
      "Youth" => approve_claim(moira, ids[1])
      else => approve_claim(moira, ids[2])
    }

    wait(15s)
    tab.click("Approve Eve's claim of 7 Feb 2026")
    expect public_book(:open) == "Ann 90, Eve 95 / Ann 110 / Ann 200"
    tab.click("Approve Bo's claim of 10 May 2025")
    if change == "Youth" { tab.click("Approve and recall") }
    expect was_stopped(tab) == (change != "Masters")
    expect is_undecided(coach, ids[0]) == (change != "Masters")
  })
}

test "if another secretary approves the same claim first, it has just that one approval" {
  play(() => {
    (moira, ann) = (invited("moira", :secretary).0, joined("ann"))
    id = ann.send(Server.claims.send(anns_card()))
    tab = signed_in("admin").open_tab("/desk")
    press_after(tab, "Approve Ann's claim of 1 Jun 2023", false, () => approve_claim(moira, id))
    expect was_stopped(tab) and not tab.screen().contains("is approved")
    expect ann.send(Server.claims.details(id)).decisions.map(it => it.by) == ["moira"]
  })
}

test "a claim that was declined and sent again stops her once, though its card is the same" {
  play(() => {
    (moira, ann) = (invited("moira", :secretary).0, joined("ann"))
    id = ann.send(Server.claims.send(anns_2010_card()))
    tab = signed_in("admin").open_tab("/desk")
    moira.send(Server.desk.decline(seen_by(moira, id), "No scoresheet."))
    wait(each(0s, 3s))
    correct(ann, id, anns_2010_card())

    press(tab, approve_ann_2010)
    expect was_stopped(tab) and groups_in_use().is_empty()
    press(tab, approve_ann_2010)
    expect public_book(:open) == "Ann 60 / Ann 75 / Ann 135"
  })
}

test "her own approval in another window stops her, but not in another class" {
  play(() => {
    (secretary, coach) = (signed_in("admin"), joined("coach"))
    eves = Card { ..card_for("Eve", "2011-06-01", 70, 85), bodyweight: 76.20 }
    ids = send_all(coach, [anns_2010_card(), bos_2011_card(), eves])
    (first, second) = (secretary.open_tab("/desk"), secretary.open_tab("/desk"))
    press(second, approve_ann_2010)
    first.show()
    wait(3s)

    press(first, "Approve Eve's claim of 1 Jun 2011")
    expect not was_stopped(first) and not is_undecided(coach, ids[2])
    press(first, approve_bo_2011)
    expect was_stopped(first) and is_undecided(coach, ids[1])
    press(first, approve_bo_2011)
    expect public_steps(:total) == ["Ann 135", "Bo 139"]
  })
}

// ## What doesn't

test "a restart of the server doesn't make her own approval someone else's" {
  play(() => {
    _ = send_all(joined("coach"), [anns_2010_card(), bos_2011_card()])
    tab = signed_in("admin").open_tab("/desk")
    press(tab, approve_ann_2010)
    kill()
    start([])
    wait(15s)
    press(tab, approve_bo_2011)
    expect not was_stopped(tab) and public_steps(:total) == ["Ann 135", "Bo 139"]
  })
}

test "her press on a claim that has just been taken back doesn't stop her next" {
  play(() => {
    ann = joined("ann")
    id = ann.send(Server.claims.send(anns_2010_card()))
    _ = joined("bo").send(Server.claims.send(bos_2011_card()))
    tab = signed_in("admin").open_tab("/desk")
    seen = Seen.of(ann.send(Server.claims.details(id)).own)
    press_after(tab, approve_ann_2010, false, () => ann.send(Server.claims.take_back(seen)))
    expect tab.screen().contains("There's no such claim. Its claimant may have taken it back.")
    expect groups_in_use().is_empty()

    tab.set_network(:ok)
    press(tab, approve_bo_2011)
    expect public_book(:open) == "Bo 62 / Bo 77 / Bo 139"
  })
}

test "another secretary's sample disables her button while it's loaded, and doesn't stop her" {
  play(() => {
    moira = invited("moira", :secretary).0
    _ = joined("ann").send(Server.claims.send(anns_2010_card()))
    tab = signed_in("admin").open_tab("/desk")
    moira.send(Server.sample.load())
    wait(3s)
    expect tab.is_disabled(approve_ann_2010)
    moira.send(Server.sample.remove())
    wait(3s)
    press(tab, approve_ann_2010)
    expect public_book(:open) == "Ann 60 / Ann 75 / Ann 135"
  })
}

test "an approval from a review doesn't stop her when she goes back to the list" {
  play(() => {
    _ = send_all(joined("coach"), [bos_card(), jos_card()])
    tab = signed_in("admin").open_tab("/desk")
    tab.click("Bo")
    tab.click("Approve")
    tab.back()
    tab.click("Approve Jo's claim of 1 Jun 2025")
    expect tabs_of(tab) == "Waiting (0), Approved (2)"
  })
}

// ## For how long the desk remembers

// The ways in which a row's button is drawn anew while she stays on the desk.
type Detour = search | next_page | other_tab | desk_link | remove_sample

test "a corrected card stops her once, though its row has been out of view" {
  set_time_limit(2m)
  play(() => {
    (secretary, coach) = (signed_in("admin"), joined("coach"))
    (detour, is_corrected) = (each(Detour.all), each(true, false))
    id = coach.send(Server.claims.send(anns_2010_card()))
    if detour is :remove_sample { secretary.send(Server.sample.load()) }
    if detour is :next_page {
      _ = send_all(coach, List.filled_by(26, n => Card {
        ..card_for("Eve {n}", "2025-05-10", 95),
        bodyweight: 76.20,
      }))
    }

    tab = secretary.open_tab("/desk")
    if is_corrected { correct(coach, id, anns_2010_card(snatch: 160)) }
    if detour is :search {
      tab.type("Search", "Zed")
      wait(1s)
      expect not tab.is_visible("Ann")
      tab.type("Search", "")
    }

    steps: List<Text> = match detour {
      :search => []
      :next_page => ["Next page", "Previous page"]
      :other_tab => ["Approved (0)", "Waiting (1)"]
      :desk_link => ["Approved (0)", css("a[href='/desk']")]
      :remove_sample => ["Remove the sample", "Remove it"]
    }

    for step in steps { press(tab, step) }
    wait(1s)
    press(tab, approve_ann_2010)
    expect was_stopped(tab) == is_corrected and is_undecided(coach, id) == is_corrected
    if is_corrected { press(tab, approve_ann_2010) }
    expect public_book(:open)
      == if is_corrected { "Ann 160 / Ann 175 / Ann 335" } else { "Ann 60 / Ann 75 / Ann 135" }
  })
}

test "reloading or leaving the desk starts afresh" {
  play(() => {
    coach = joined("coach")
    id = coach.send(Server.claims.send(anns_2010_card()))
    tab = signed_in("admin").open_tab("/desk")
    correct(coach, id, anns_2010_card(snatch: 160))
    if each(true, false) {
      tab.reload()
    } else {
      press(tab, "Ann")
      correct(coach, id, anns_2010_card(snatch: 161))
      tab.back()
    }

    wait(2s)
    press(tab, approve_ann_2010)
    expect not was_stopped(tab) and not is_undecided(coach, id)
  })
}

test "another secretary's change stops her once on each row, though she approves one between" {
  play(() => {
    (moira, coach) = (invited("moira", :secretary).0, joined("coach"))
    anns = approved(moira, coach, card_for("Ann", "2023-06-01", 90, 110))
    ids = send_all(coach, [
      card_for("Bo", "2024-06-01", 85, 105), card_for("Cy", "2025-06-01", 88, 108),
    ])
    tab = signed_in("admin").open_tab("/desk")
    expect column(tab, "Would set") == ["0", "0"]
    withdraw_approval(moira, anns)
    wait(2s)

    for i, button in ["Approve Bo's claim of 1 Jun 2024", "Approve Cy's claim of 1 Jun 2025"] {
      press(tab, button)
      expect was_stopped(tab) and is_undecided(coach, ids[i])
      press(tab, button)
      expect not was_stopped(tab) and not is_undecided(coach, ids[i])
    }

    expect public_steps(:snatch) == ["Bo 85", "Cy 88"]
  })
}

test "another secretary's withdrawal of her own approval stops her" {
  play(() => {
    (moira, coach) = (invited("moira", :secretary).0, joined("coach"))
    ids = send_all(coach, [
      card_for("Pat", "2023-06-01", 90, 110),
      card_for("Quin", "2024-06-01", 85, 105),
    ])

    tab = signed_in("admin").open_tab("/desk")
    press(tab, "Approve Pat's claim of 1 Jun 2023")
    expect column(tab, "Would set") == ["0"]
    withdraw_approval(moira, ids[0])
    wait(2s)
    expect column(tab, "Would set") == ["3"]

    press(tab, "Approve Quin's claim of 1 Jun 2024")
    expect was_stopped(tab) and is_undecided(coach, ids[1])
    press(tab, "Approve Quin's claim of 1 Jun 2024")
    expect public_book(:open) == "Quin 85 / Quin 105 / Quin 190"
  })
}

test "the sample's removal doesn't hide an approval that the page hears of with it" {
  play(() => {
    (moira, coach) = (invited("moira", :secretary).0, joined("coach"))
    id = coach.send(Server.claims.send(anns_2010_card()))
    moira.send(Server.sample.load())
    tab = signed_in("admin").open_tab("/desk")
    tab.hide()
    moira.send(Server.sample.remove())
    is_changed = each(true, false)
    if is_changed { _ = approved(moira, coach, card_for("Bo", "2009-06-01", 70)) }
    tab.show()
    wait(3s)
    press(tab, approve_ann_2010)
    expect was_stopped(tab) == is_changed and is_undecided(coach, id) == is_changed
  })
}

test "going Back and Forward between the desk's tabs is still the same visit" {
  play(() => {
    coach = joined("coach")
    id = coach.send(Server.claims.send(anns_2010_card()))
    tab = signed_in("admin").open_tab("/desk?status=approved")
    press(tab, css("a[href='/desk']"))
    expect column(tab, "Snatch") == ["60"]
    correct(coach, id, anns_2010_card(snatch: 160))
    _ = coach.send(Server.claims.send(card_for("Bo", "2009-06-01", 70)))
    tab.back()
    wait(3s)
    expect tab.is_visible("No claim is approved.")
    if each(true, false) { tab.forward() } else { tab.click("Waiting (2)") }
    wait(3s)
    press(tab, approve_ann_2010)
    expect was_stopped(tab) and is_undecided(coach, id)
  })
}
