// What the desk shows between her choosing a tab and its claims' coming.
import sim { always }
import test_tabs { BrowserTab, css }
import server/scenarios { wait }
import /share/card { card_for }
import /share/status { Status }
import /src/account { joined, signed_in }
import /src/claims
import /src/desk { approved, seen_by, withdraw_approval }
import /src/main { play }

with scenarios, test_tabs

fn listed(tab: BrowserTab) -> List<Text> { tab.texts(css("tbody a")) }

fn is_loading(tab: BrowserTab) -> Bool { tab.count(css("[role=tabpanel] [aria-busy=true]")) > 0 }

test "until a tab's own claims have come, it shows that it's loading" {
  play(() => {
    (secretary, coach) = (signed_in("admin"), joined("coach"))
    _ = approved(secretary, coach, card_for("Ann", "2023-06-01", 90, 110))
    _ = coach.send(Server.claims.send(card_for("Bo", "2022-06-01", 95, 115)))
    tab = secretary.open_tab("/desk")
    is_offline = each(false, true)
    tabs: List<(Text, List<Text>)> = [
      ("Approved (1)", ["Ann"]),
      ("Waiting (1)", ["Bo"]),
      ("Declined (0)", []),
      ("Waiting (1)", ["Bo"]),
    ]

    for (label, lifters) in tabs {
      if is_offline {
        tab.set_network(:offline)
      } else {
        tab.set_network(:late_reply(5s), only: "trays/tray")
      }

      tab.click(label)
      wait(if is_offline { 20s } else { 1s })
      expect listed(tab).is_empty() and not tab.screen().contains("No claim is") and is_loading(tab)

      tab.set_network(:ok)
      wait(10s)
      expect listed(tab) == lifters and not is_loading(tab)
      expect tab.screen().contains("No claim is") == lifters.is_empty()
    }
  })
}

type Move = choose(Status) | follow_link | slow_down | go_offline | reconnect | pause

// Each claim's lifter is named after its status.
fn is_truthful(tab: BrowserTab) -> Bool {
  chosen = tab.texts(css("[role=tab][aria-selected=true]"))
  if is_loading(tab) {
    return listed(tab).is_empty() and not tab.screen().contains("No claim is")
  }

  chosen == listed(tab).map(lifter => "{lifter} (1)")
}

test "whatever the network does, the chosen tab has just its own claims, or is loading" (
  moves: [Move; 8],
) {
  set_time_limit(2m)
  play(() => {
    (secretary, coach) = (signed_in("admin"), joined("coach"))
    _ = coach.send(Server.claims.send(card_for("Waiting", "2022-06-01", 95)))
    _ = approved(secretary, coach, card_for("Approved", "2023-06-01", 90))
    withdraw_approval(
      secretary,
      approved(secretary, coach, card_for("Withdrawn", "2024-06-01", 80)),
    )
    declined = coach.send(Server.claims.send(card_for("Declined", "2025-06-01", 70)))
    secretary.send(Server.desk.decline(seen_by(secretary, declined), "No."))

    tab = secretary.open_tab("/desk")
    always(
      () => is_truthful(tab),
      () => {
        for move in moves {
          match move {
            :choose(status) => tab.click("{status.label} (1)")
            :follow_link => tab.click(css("a[href='/desk']"))
            :slow_down => tab.set_network(:late_reply(5s), only: "trays/tray", optional: true)
            :go_offline => tab.set_network(:offline, optional: true)
            :reconnect => tab.set_network(:ok)
            :pause => wait(3s)
          }
        }

        tab.set_network(:ok)
        wait(10s)
      },
    )

    expect not is_loading(tab)
  })
}
