// On a slow connection, she presses a row's button before her last press has been answered.
import test_tabs { BrowserTab, css }
import server/scenarios { TestClient, wait }
import /share/card { card_for }
import /src/account { joined, signed_in }
import /src/claims
import /src/desk { approved, public_steps }
import /src/main { play }
import /src/people { invited }
import /src/recalls { outstanding }
import ./helpers { correct, is_undecided, press, send_all, was_stopped }

with scenarios, test_tabs

const approve_ann = "Approve Ann's claim of 1 Jan 2010"
const approve_bo = "Approve Bo's claim of 1 Feb 2010"

fn send_rising(coach: TestClient) -> List<Text> {
  send_all(coach, [card_for("Ann", "2010-01-01", 60, 70), card_for("Bo", "2010-02-01", 62, 72)])
}

fn press_both(tab: BrowserTab, first: Str, second: Str) {
  tab.set_network(each(:late_request(1s), :late_reply(1s)))
  tab.click(first)
  wait(700ms)
  tab.click(second)
}

test "her own approval doesn't stop her next, though it hasn't been answered" {
  play(() => {
    coach = joined("coach")
    ids = send_rising(coach)
    tab = signed_in("admin").open_tab("/desk")
    press_both(tab, approve_ann, approve_bo)
    wait(10s)
    expect not was_stopped(tab) and public_steps(:total) == ["Ann 130", "Bo 134"]
    expect ids.map(id => coach.send(Server.claims.details(id)).decisions.size) == [1, 1]
  })
}

test "if her first approval sets a record that her second would cancel, she's asked first" {
  play(() => {
    (secretary, coach) = (signed_in("admin"), joined("coach"))
    ids = send_all(coach, [
      card_for("Ann", "2010-01-01", 62, 72), card_for("Bo", "2010-02-01", 60, 70),
    ])
    tab = secretary.open_tab("/desk")
    press_both(tab, approve_bo, approve_ann)
    wait(10s)
    expect public_steps(:total) == ["Bo 130"] and outstanding(secretary).is_empty()
    expect is_undecided(coach, ids[0]) and not was_stopped(tab)
    expect tab.texts(css("dialog .lost li")) == [
      "Bo: Open snatch, 60 kg, 1 Feb 2010",
      "Bo: Open clean and jerk, 70 kg, 1 Feb 2010",
      "Bo: Open total, 130 kg, 1 Feb 2010",
    ]

    press(tab, "Approve and recall")
    expect public_steps(:total) == ["Ann 134"] and outstanding(secretary).size == 3
  })
}

test "her second press goes through once, wherever she goes meanwhile" {
  play(() => {
    coach = joined("coach")
    ids = send_rising(coach)
    tab = signed_in("admin").open_tab("/desk")
    press_both(tab, approve_ann, approve_bo)
    match each("another tab", "another screen", "a search") {
      "another tab" => tab.click("Declined (0)")
      "another screen" => tab.click(css("a[href='/rules']"))
      else => {
        tab.type("Search", "Zed")
        tab.type("Search", "")
        tab.click(approve_bo)
      }
    }

    wait(10s)
    expect not was_stopped(tab) and public_steps(:total) == ["Ann 130", "Bo 134"]
    expect ids.map(id => coach.send(Server.claims.details(id)).decisions.size) == [1, 1]
  })
}

test "another's change stops her second press once, though it comes with her own first" {
  play(() => {
    (moira, coach) = (invited("moira", :secretary).0, joined("coach"))
    ids = send_rising(coach)
    tab = signed_in("admin").open_tab("/desk")
    tab.set_network(:late_reply(1900ms))
    tab.click(approve_ann)
    wait(700ms)
    tab.click(approve_bo)
    _ = approved(moira, coach, card_for("Cy", "2011-01-01", 70, 80))
    wait(10s)
    expect was_stopped(tab) and public_steps(:total) == ["Ann 130", "Cy 150"]
    press(tab, approve_bo)
    expect not is_undecided(coach, ids[1])
  })
}

test "she's still told of a stopped press once her next has been approved" {
  play(() => {
    coach = joined("coach")
    ids = send_rising(coach)
    tab = signed_in("admin").open_tab("/desk")
    correct(coach, ids[0], card_for("Ann", "2010-01-01", 61, 71))
    wait(2s)
    press_both(tab, approve_ann, approve_bo)
    wait(10s)
    expect was_stopped(tab) and public_steps(:total) == ["Bo 134"]
  })
}
