// What the desk shows between her choosing a tab and its claims' coming.
import test_tabs { BrowserTab, css }
import server/scenarios { wait }
import /share/card { card_for }
import /src/account { joined, signed_in }
import /src/claims
import /src/desk { approved }
import /src/main { play }

with scenarios, test_tabs

fn listed(tab: BrowserTab) -> List<Text> { tab.texts(css("tbody a")) }

fn is_loading(tab: BrowserTab) -> Bool { tab.count(css("[role=tabpanel] [aria-busy=true]")) > 0 }

test "until a tab's own claims have come, it shows that it's loading" {
  play(() => {
    (secretary, coach) = (signed_in("admin"), joined("coach"))
    _ = approved(secretary, coach, card_for("Ann", "2023-06-01", 90, 110))
    _ = coach.send(Server.claims.send(card_for("Bo", "2022-06-01", 95, 115)))
    tab = secretary.open_tab("/desk")
    is_offline = each(false, true)
    tabs: List<(Text, List<Text>)> = [
      ("Approved (1)", ["Ann"]),
      ("Waiting (1)", ["Bo"]),
      ("Declined (0)", []),
      ("Waiting (1)", ["Bo"]),
    ]

    for (label, lifters) in tabs {
      if is_offline {
        tab.set_network(:offline)
      } else {
        tab.set_network(:late_reply(5s), only: "trays/tray")
      }

      tab.click(label)
      wait(if is_offline { 20s } else { 1s })
      expect listed(tab).is_empty() and not tab.screen().contains("No claim is") and is_loading(tab)

      tab.set_network(:ok)
      wait(10s)
      expect listed(tab) == lifters and not is_loading(tab)
      expect tab.screen().contains("No claim is") == lifters.is_empty()
    }
  })
}
