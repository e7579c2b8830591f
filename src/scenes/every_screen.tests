import test_tabs { css }
import server/scenarios { becomes_true }
import /share/card { card_for }
import /src/account { joined, signed_in }
import /src/claims
import /src/desk { approve_claim }
import /src/main { play }
import /src/people { invited }
import /src/sample

with scenarios, test_tabs

test "every screen fits a phone and a tablet, even with a very long name" {
  set_time_limit(3m)
  play(() => {
    secretary = signed_in("admin")
    id = secretary.send(Server.claims.send(card_for("W".repeat(80), "2027-01-02", 290, born: 1985)))
    if each(true, false) {
      secretary.send(Server.sample.load())
    } else {
      approve_claim(secretary, id)
    }

    tab = secretary.open_tab("/")
    paths: List<Text> = [
      "/",
      "/records/women_69",
      "/rules",
      "/claim",
      "/claims",
      "/claims/{id}",
      "/claims/{id}/certificates/snatch",
      "/desk",
      "/desk/{id}",
      "/recalls",
      "/people",
      "/account",
      "/?group=masters_40",
      "/records/women_69?group=masters_40",
      "/claims/{id}/certificates/snatch?group=masters_40",
    ]

    for path in paths {
      tab.visit(path)
      for width in [360, 800] {
        tab.resize(width, 800)
        expect not tab.overflows_horizontally(css("html"))
      }
    }
  })
}

test "signing out clears a bodyweight from every tab" {
  play(() => {
    ann = joined("ann")
    tab = ann.open_tab("/claims/{ann.send(Server.claims.send(card_for("Ann", "2025-05-10", 80)))}")
    expect tab.is_visible("68.45 kg")
    other_tab = ann.open_tab("/")
    other_tab.click("Account")
    other_tab.click("Sign out")
    expect not tab.is_visible("68.45 kg")
  })
}

test "a secretary who is demoted loses the claim that she has open" {
  play(() => {
    (moira, moira_id) = invited("moira", :secretary)
    tab = moira.open_tab(
      "/desk/{joined("ann").send(Server.claims.send(card_for("Ann", "2025-05-10", 80)))}"
    )
    expect tab.is_visible("68.45 kg")
    signed_in("admin").send(Server.people.set_role(moira_id, :member))
    expect becomes_true(1m, () => not tab.is_visible("68.45 kg"))
  })
}

test "no screen breaks under random clicks and typing" {
  set_time_limit(3m)
  play(() => {
    secretary = signed_in("admin")
    secretary.send(Server.sample.load())
    secretary.open_tab(each("/desk", "/claim")).run_random_steps(60)
  })
}
