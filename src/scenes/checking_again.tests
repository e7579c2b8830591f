// When a press on the desk's list is stopped, because someone else has changed the row.
import calls { Edit }
import test_tabs { BrowserTab, css }
import server/scenarios { TestClient, wait }
import /share/card { Card, card_for }
import /src/account { joined, signed_in }
import /src/claims
import /src/desk { approved, public_book, public_steps, withdraw_approval }
import /src/main { play }
import /src/people { invited }
import /src/sample
import ./helpers { column, correct, is_undecided, press, send_all, was_stopped }

with scenarios, test_tabs

fn anns_2010_card(snatch: Int = 60) -> Card { card_for("Ann", "2010-06-01", snatch, snatch + 15) }

const approve_ann_2010 = "Approve Ann's claim of 1 Jun 2010"

// The ways in which a row's button is drawn anew while she stays on the desk.
type Detour = search | next_page | other_tab | desk_link | remove_sample

test "a corrected card stops her once, though its row has been out of view" {
  set_time_limit(2m)
  play(() => {
    (secretary, coach) = (signed_in("admin"), joined("coach"))
    (detour, is_corrected) = (each(Detour.all), each(true, false))
    id = coach.send(Server.claims.send(anns_2010_card()))
    if detour is :remove_sample { secretary.send(Server.sample.load()) }
    if detour is :next_page {
      _ = send_all(coach, List.filled_by(26, n => Card {
        ..card_for("Eve {n}", "2025-05-10", 95),
        bodyweight: 76.20,
      }))
    }

    tab = secretary.open_tab("/desk")
    if is_corrected { correct(coach, id, anns_2010_card(snatch: 160)) }
    if detour is :search {
      tab.type("Search", "Zed")
      wait(1s)
      expect not tab.is_visible("Ann")
      tab.type("Search", "")
    }

    steps: List<Text> = match detour {
      :search => []
      :next_page => ["Next page", "Previous page"]
      :other_tab => ["Approved (0)", "Waiting (1)"]
      :desk_link => ["Approved (0)", css("a[href='/desk']")]
      :remove_sample => ["Remove the sample", "Remove it"]
    }

    for step in steps { press(tab, step) }
    wait(1s)
    press(tab, approve_ann_2010)
    expect was_stopped(tab) == is_corrected and is_undecided(coach, id) == is_corrected
    if is_corrected { press(tab, approve_ann_2010) }
    expect public_book(:open)
      == if is_corrected { "Ann 160 / Ann 175 / Ann 335" } else { "Ann 60 / Ann 75 / Ann 135" }
  })
}

test "reloading or leaving the desk starts afresh" {
  play(() => {
    coach = joined("coach")
    id = coach.send(Server.claims.send(anns_2010_card()))
    tab = signed_in("admin").open_tab("/desk")
    correct(coach, id, anns_2010_card(snatch: 160))
    if each(true, false) {
      tab.reload()
    } else {
      press(tab, "Ann")
      correct(coach, id, anns_2010_card(snatch: 161))
      tab.back()
    }

    wait(2s)
    press(tab, approve_ann_2010)
    expect not was_stopped(tab) and not is_undecided(coach, id)
  })
}

test "another secretary's change stops her once on each row, though she approves one between" {
  play(() => {
    (moira, coach) = (invited("moira", :secretary).0, joined("coach"))
    anns = approved(moira, coach, card_for("Ann", "2023-06-01", 90, 110))
    ids = send_all(coach, [
      card_for("Bo", "2024-06-01", 85, 105), card_for("Cy", "2025-06-01", 88, 108),
    ])
    tab = signed_in("admin").open_tab("/desk")
    expect column(tab, "Would set") == ["0", "0"]
    withdraw_approval(moira, anns)
    wait(2s)

    for i, button in ["Approve Bo's claim of 1 Jun 2024", "Approve Cy's claim of 1 Jun 2025"] {
      press(tab, button)
      expect was_stopped(tab) and is_undecided(coach, ids[i])
      press(tab, button)
      expect not was_stopped(tab) and not is_undecided(coach, ids[i])
    }

    expect public_steps(:snatch) == ["Bo 85", "Cy 88"]
  })
}

test "another secretary's withdrawal of her own approval stops her" {
  play(() => {
    (moira, coach) = (invited("moira", :secretary).0, joined("coach"))
    ids = send_all(coach, [
      card_for("Pat", "2023-06-01", 90, 110),
      card_for("Quin", "2024-06-01", 85, 105),
    ])

    tab = signed_in("admin").open_tab("/desk")
    press(tab, "Approve Pat's claim of 1 Jun 2023")
    expect column(tab, "Would set") == ["0"]
    withdraw_approval(moira, ids[0])
    wait(2s)
    expect column(tab, "Would set") == ["3"]

    press(tab, "Approve Quin's claim of 1 Jun 2024")
    expect was_stopped(tab) and is_undecided(coach, ids[1])
    press(tab, "Approve Quin's claim of 1 Jun 2024")
    expect public_book(:open) == "Quin 85 / Quin 105 / Quin 190"
  })
}

test "the sample's removal doesn't hide an approval that the page hears of with it" {
  play(() => {
    (moira, coach) = (invited("moira", :secretary).0, joined("coach"))
    id = coach.send(Server.claims.send(anns_2010_card()))
    moira.send(Server.sample.load())
    tab = signed_in("admin").open_tab("/desk")
    tab.hide()
    moira.send(Server.sample.remove())
    is_changed = each(true, false)
    if is_changed { _ = approved(moira, coach, card_for("Bo", "2009-06-01", 70)) }
    tab.show()
    wait(3s)
    press(tab, approve_ann_2010)
    expect was_stopped(tab) == is_changed and is_undecided(coach, id) == is_changed
  })
}

test "going Back and Forward between the desk's tabs is still the same visit" {
  play(() => {
    coach = joined("coach")
    id = coach.send(Server.claims.send(anns_2010_card()))
    tab = signed_in("admin").open_tab("/desk?status=approved")
    press(tab, css("a[href='/desk']"))
    expect column(tab, "Snatch") == ["60"]
    correct(coach, id, anns_2010_card(snatch: 160))
    _ = coach.send(Server.claims.send(card_for("Bo", "2009-06-01", 70)))
    tab.back()
    wait(3s)
    expect tab.is_visible("No claim is approved.")
    if each(true, false) { tab.forward() } else { tab.click("Waiting (2)") }
    wait(3s)
    press(tab, approve_ann_2010)
    expect was_stopped(tab) and is_undecided(coach, id)
  })
}
