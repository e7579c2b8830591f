import test_tabs { BrowserTab, css }
import server/scenarios { wait }
import /share/card { card_for }
import /share/groups { AgeGroup }
import /src/account { joined, signed_in }
import /src/claims
import /src/desk { approve_claim, approved, seen_by, public_book, public_steps, withdraw_approval }
import /src/main { play }
import /src/people { invited }
import /src/recalls { outstanding }
import ./cards { anns_card, approve_ann_and_bo, bos_card, cys_card, jos_card }
import ./helpers { was_stopped }

with scenarios, test_tabs

test "each record has its own certificate, which names its group and not the year or the age" {
  play(() => {
    bo = joined("bo")
    id = approve_ann_and_bo(signed_in("admin"), bo)
    expect public_book(:open) == "Ann 90 / Ann 110 / Ann 200"
    expect public_book(:youth) == "Bo 60 / Bo 75 / Bo 135"
    expect public_book(:junior) == "Bo 60 / Bo 75 / Bo 135"

    tab = bo.open_tab("/claims/{id}")
    expect tab.count(css(".stakes a")) == 6
    for group in ["Youth", "Junior"] {
      for (lift, kilos) in [("snatch", 60), ("clean and jerk", 75), ("total", 135)] {
        tab.click("Certificate for the {group} {lift}")
        expect tab.is_visible(
          "set the women's 69 kg {group} record in the {lift} with {kilos} kg, at County Open on 10 May 2025."
        )
        printed = tab.texts(css(".certificate")).join("")
        expect not printed.contains("2009") and not printed.contains("16")
        tab.back()
      }
    }

    tab.visit("/claims/{id}/certificates/snatch{each("", "?group=masters_35")}")
    expect tab.screen().contains("so it has no certificate") and not tab.is_visible("Print")
  })
}

test "a lift loses Junior and keeps Youth, and each recall is ticked off and restored by itself" {
  play(() => {
    (secretary, bo) = (signed_in("admin"), joined("bo"))
    id = approve_ann_and_bo(secretary, bo)
    cys = approved(secretary, joined("cy"), cys_card())
    expect outstanding(secretary) == ["Bo Junior snatch 60: Cy", "Bo Junior total 135: Cy"]
    expect public_book(:junior) == "Cy 65 / Cy 70, Bo 75 / Cy 135"

    desk = secretary.open_tab("/recalls")
    expect desk.texts(css("tbody td")).has("Junior total, 135 kg Women's 69 kg, 10 May 2025")
    desk.click("Got it back: Bo's 60 kg Junior snatch")
    tab = bo.open_tab("/claims")
    expect tab.texts(css("td div")) == [
      "Youth snatch: current record",
      "Youth clean and jerk: current record",
      "Youth total: current record",
      "Junior snatch: certificate returned",
      "Junior clean and jerk: current record",
      "Junior total: certificate recalled",
    ]

    tab.click("Bo")
    expect tab.texts(css(".stakes li:has(.is-returned) h4")) == ["Junior snatch, 60 kg"]
    tab.click("Certificate for the Youth snatch")
    expect tab.is_visible("Print")
    tab.visit("/claims/{id}/certificates/snatch?group=junior")
    expect tab.is_visible("This snatch isn't a record in Junior, so it has no certificate.")

    withdraw_approval(secretary, cys)
    tab.visit("/claims/{id}")
    expect tab.count(css(".stakes a")) == 6
    expect outstanding(secretary) == [
      "Cy Junior clean_and_jerk 70: withdrawn",
      "Cy Junior snatch 65: withdrawn",
      "Cy Junior total 135: withdrawn",
    ]
  })
}

test "the desk counts a claim's records in all its groups, and its review has each one's staircases" {
  play(() => {
    secretary = signed_in("admin")
    _ = approved(secretary, joined("ann"), anns_card())
    _ = joined("bo").send(Server.claims.send(bos_card()))
    tab = secretary.open_tab("/desk")
    expect tab.texts(css("tbody td"))[4..].join(" ") == "68.45 2009 60 75 6 0 Approve"
    tab.click("Bo")
    expect tab.texts(css(".born, .groups")) == ["2009, age 16", "Open, Youth, Junior"]
    expect tab.texts(css("[role=tab]")) == ["Open", "Youth", "Junior"]
    tab.click("Open")
    expect tab.texts(css("[data-lift] figcaption"))[0]
      == "Fig. 5.1 Snatch, 60 kg. That's 30 kg short of Ann's 90 kg of 1 Jun 2023."
    expect tab.count(css("[data-lift] .new-stairs")) == 0

    tab.click("Youth")
    expect tab.texts(css("[data-lift] figcaption"))[0]
      == "Fig. 5.1 Snatch, 60 kg. The record was vacant that day."
    expect tab.count(css("[data-lift] .new-stairs")) == 3
    expect tab.texts(css(".gained li")) == [
      "Bo: Youth snatch, 60 kg, 10 May 2025",
      "Bo: Youth clean and jerk, 75 kg, 10 May 2025",
      "Bo: Youth total, 135 kg, 10 May 2025",
      "Bo: Junior snatch, 60 kg, 10 May 2025",
      "Bo: Junior clean and jerk, 75 kg, 10 May 2025",
      "Bo: Junior total, 135 kg, 10 May 2025",
    ]
  })
}

fn group_opened_on(tab: BrowserTab, id: Str) -> Text {
  tab.visit("/desk/{id}")
  tab.texts(css("[role=tab][aria-selected=true]")).join(", ")
}

test "a review opens on the first group in which its claim sets a record, or else on Open" {
  play(() => {
    (secretary, coach) = (signed_in("admin"), joined("coach"))
    anns = approved(secretary, coach, anns_card())
    bos = coach.send(Server.claims.send(bos_card()))
    jos = coach.send(Server.claims.send(jos_card()))
    tab = secretary.open_tab("/desk")
    expect group_opened_on(tab, anns) == "Open" and group_opened_on(tab, bos) == "Youth"
    expect tab.count(css("[data-lift] .new-stairs")) == 3

    approve_claim(secretary, bos)
    expect group_opened_on(tab, bos) == "Youth" and group_opened_on(tab, jos) == "Open"
    tab.click("Junior")
    expect tab.texts(css("[data-lift] figcaption"))[0]
      == "Fig. 5.1 Snatch, 50 kg. That's 10 kg short of Bo's 60 kg of 10 May 2025."

    // Her one record is the clean and jerk, and the next review doesn't keep Jo's group.
    _ = coach.send(Server.claims.send(card_for("Kit", "2025-07-01", 50, 76, born: 2008)))
    tab.reload()
    tab.click("Next waiting claim")
    expect tab.texts(css("h1, [role=tab][aria-selected=true]")) == ["Kit", "Youth"]
  })
}

test "she sees what a decision cancels or restores in Junior, whichever staircases are shown" {
  play(() => {
    secretary = signed_in("admin")
    _ = approve_ann_and_bo(secretary, joined("bo"))
    _ = joined("cy").send(Server.claims.send(cys_card()))
    tab = secretary.open_tab("/desk")
    expect tab.texts(css("tbody td"))[4..].join(" ") == "68.45 2005 65 70 3 2 Approve"
    tab.click("Cy")
    bos: List<Text> = [
      "Bo: Junior snatch, 60 kg, 10 May 2025",
      "Bo: Junior total, 135 kg, 10 May 2025",
    ]
    cys: List<Text> = [
      "Cy: Junior snatch, 65 kg, 1 Jun 2024",
      "Cy: Junior clean and jerk, 70 kg, 1 Jun 2024",
      "Cy: Junior total, 135 kg, 1 Jun 2024",
    ]

    expect tab.texts(css(".gained li")) == cys and tab.texts(css(".lost li")) == bos
    tab.click("Approve")
    expect tab.is_visible("Cancel 2 records?")
    tab.click("Approve and recall")
    expect tab.texts(css(".gained li")) == bos and tab.texts(css(".lost li")) == cys
  })
}

test "a rival, or a change since she looked, only matters in the claim's own groups" {
  play(() => {
    (secretary, moira, coach) =
      (signed_in("admin"), invited("moira", :secretary).0, joined("coach"))
    _ = approve_ann_and_bo(secretary, joined("bo"))
    [cys, dis, fays] = [
      cys_card(),
      card_for("Di", "2025-01-01", 65, 85, born: 1985),
      card_for("Fay", "2025-09-01", 62, 80, born: 2006),
    ].map(card => coach.send(Server.claims.send(card))) else never

    expect secretary.send(Server.desk.review(fays)).rivals.map(it => it.id) == [cys]
    expect secretary.send(Server.desk.review(dis)).rivals.is_empty()

    (tab, seen) = (secretary.open_tab("/desk/{cys}"), seen_by(secretary, cys))
    is_junior = each(false, true)
    approve_claim(moira, if is_junior { fays } else { dis })
    wait(15s)
    tab.click("Approve")
    tab.click("Approve and recall")
    expect was_stopped(tab) == is_junior
    if is_junior {
      expect secretary.send(Server.desk.approve(seen)) fails e and e.code == "changed_elsewhere"
    }

    expect coach.send(Server.claims.details(cys)).decisions.is_empty() == is_junior
    expect outstanding(secretary).is_empty() == is_junior
  })
}

test "changing only the year loses a tie, and only a secretary is warned of the other year" {
  play(() => {
    (secretary, gia, ivy) = (signed_in("admin"), joined("gia"), joined("ivy"))
    gias = gia.send(Server.claims.send(card_for("Gia", "2025-05-10", 60, 75, born: 2009)))
    wait(1m)
    ivys = ivy.send(Server.claims.send(card_for("Ivy", "2025-05-10", 60, 75, born: 2009)))
    wait(1m)
    own = gia.open_tab("/claims/{gias}/correct")
    own.type("Year of birth (optional)", "2008")
    own.click("Send it again")
    for id in [gias[..], ivys] { approve_claim(secretary, id) }
    for group in [AgeGroup.open, :youth, :junior] {
      expect public_book(group) == "Ivy 60 / Ivy 75 / Ivy 135"
    }

    later = gia.send(Server.claims.send(card_for("Gia", "2025-08-01", 61, 76, born: 2009)))
    own.visit("/claims/{later}")
    expect not own.screen().contains("different year") and not own.screen().contains("born 2008")

    tab = secretary.open_tab("/desk/{later}")
    expect tab.texts(css(".is-caution p")) == [
      "This lifter has another claim that gives a different year of birth.",
      "Gia, 10 May 2025 (approved), born 2008",
    ]
    expect tab.attribute(css(".is-caution a"), "href") == "/desk/{gias}"
    tab.click("Approve")
    expect public_steps(:total, group: :youth) == ["Ivy 135", "Gia 137"]
  })
}
