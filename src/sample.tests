import calls { Edit }
import tasks
import server/scenarios { anonymous }
import ../share/card { Lift, card_for, day }
import ../share/groups { AgeGroup }
import ./account { joined, signed_in }
import ./desk { approve_claim, approved, groups_in_use, public_steps, seen_by, withdraw_approval }
import ./main { play }
import ./old_books { mixed_book, play_on_book, returning_user }
import ./recalls { outstanding }
import ./records
import ./claims
import ./trays

with scenarios

test "the sample fills every record, and only a secretary loads it, once" {
  play(() => {
    secretary = signed_in("admin")
    expect joined("ann").send(Server.sample.load()) fails e and e.kind is :forbidden
    secretary.send(Server.sample.load())
    for class in WeightClass.all {
      expect anonymous().send(Server.records.histories(class)).all(it => not it.steps.is_empty())
    }

    expect not outstanding(secretary).is_empty()
    expect secretary.send(Server.sample.load()) fails e and e.kind is :invalid
  })
}

test "the sample has histories in Youth, Junior and Masters bands, and one year for each lifter" {
  play(() => {
    secretary = signed_in("admin")
    secretary.send(Server.sample.load())
    for group in [AgeGroup.youth, :junior, :masters_35, :masters_40, :masters_45] {
      expect WeightClass.all.any(class => {
        anonymous().send(Server.records.histories(class, group: group)).all(it => it.steps.size > 1)
      })
    }
  })

  cards = WeightClass.all.flat_map(class => sample_cards.results(class))
    + sample_cards.late_and_waiting()
    + [sample_cards.late_and_approved()]
  for card in cards {
    expect card.birth_year is not none and card.has_possible_age()
    expect cards.all(it => it.lifter != card.lifter or it.birth_year == card.birth_year)
  }
}

test "the sample's Open records are those that it had before its lifters had years" {
  play_on_book(mixed_book, () => {
    (secretary, coach) = (returning_user("admin"), returning_user("coach"))
    for real in coach.send(Server.claims.mine()) {
      if real.status is :approved { withdraw_approval(secretary, real.id) }
    }

    earlier = WeightClass.all.map(class => anonymous().send(Server.records.histories(class)))
    secretary.send(Server.sample.remove())
    secretary.send(Server.sample.load())
    expect WeightClass.all.map(class => anonymous().send(Server.records.histories(class)))
      == earlier
  })
}

test "removing the sample leaves no record or recall in any group" {
  play(() => {
    secretary = signed_in("admin")
    secretary.send(Server.sample.load())
    for waiting in secretary.send(Server.trays.tray(:waiting)).rows {
      approve_claim(secretary, waiting.id)
    }

    expect secretary.send(Server.recalls.list()).any(it => it.group is not :open)
    secretary.send(Server.sample.remove())
    expect secretary.send(Server.recalls.list()).is_empty() and groups_in_use().is_empty()
  })
}

test "the sample isn't loaded into a book that's in use" {
  play(() => {
    secretary = signed_in("admin")
    _ = approved(secretary, joined("ann"), card_for("Ann", "2025-05-10", 50))
    expect secretary.send(Server.sample.load()) fails e and e.message.contains("empty record book")
  })
}

test "a real claim isn't approved until the sample is removed, but the sample's own are" {
  play(() => {
    (secretary, ann) = (signed_in("admin"), joined("ann"))
    id = ann.send(Server.claims.send(card_for("Ann", "2025-05-10", 80, 100)))
    old_screen = seen_by(secretary, id)
    secretary.send(Server.sample.load())
    for seen in [old_screen, seen_by(secretary, id)] {
      expect secretary.send(Server.desk.approve(seen)) fails e
        and e.message.contains("Remove the sample")
    }

    details = ann.send(Server.claims.details(id))
    expect details.own.status is :waiting and details.decisions.is_empty()

    invented =
      secretary.send(Server.trays.tray(:waiting)).rows.filter(it => it.date == day("2022-03-19"))
    approve_claim(secretary, invented[0].id)
    secretary.send(Server.sample.remove())
    approve_claim(secretary, id)
    expect Lift.all.flat_map(lift => public_steps(lift)) == ["Ann 80", "Ann 100", "Ann 180"]
  })
}

test "a withdrawn claim isn't approved again beside the sample, and keeps its recalls" {
  play(() => {
    secretary = signed_in("admin")
    id = approved(secretary, joined("ann"), card_for("Ann", "2025-05-10", 80, 100))
    withdraw_approval(secretary, id)
    recalled = secretary.send(Server.recalls.list())
    secretary.send(Server.sample.load())
    expect approve_claim(secretary, id) fails e and e.message.contains("Remove the sample")
    expect recalled.size == 3
    expect secretary.send(Server.recalls.list()).filter(it => it.claim_id == id) == recalled
  })
}

test "beside the sample, a real claim is still sent, declined, corrected and withdrawn" {
  play_on_book(mixed_book, () => {
    (secretary, coach) = (returning_user("admin"), returning_user("coach"))
    card = card_for("Fay", "2025-05-10", 80)
    id = coach.send(Server.claims.send(card))
    secretary.send(Server.desk.decline(seen_by(secretary, id), "No scoresheet."))
    _ = coach.send(Server.claims.correct(id, Edit.of(card, card_for("Fay", "2025-05-10", 81))))
    expect approve_claim(secretary, id) fails e and e.message.contains("Remove the sample")

    dees = coach.send(Server.claims.mine()).filter(it => it.lifter == "Dee")
    withdraw_approval(secretary, dees[0].id)
    expect public_steps(:snatch).last() == "Cat 110"
  })
}

test "of loading the sample and approving a real claim at once, only one is saved" {
  play(() => {
    secretary = signed_in("admin")
    id = joined("ann").send(Server.claims.send(card_for("Ann", "2025-05-10", 80)))
    racing = [Server.desk.approve(seen_by(secretary, id)), Server.sample.load()]
    simulate(only: [], () => {
      replies = tasks.map_index(2, i => secretary.post_call(racing[i]))
      expect replies.count(reply => reply.status() == 200) == 1
      expect anonymous().send(Server.records.overview()).has_sample == (replies[1].status() == 200)
      expect (public_steps(:snatch) == ["Ann 80"]) == (replies[0].status() == 200)
    })
  })
}

test "removing the sample from an old, mixed book leaves just the real claims and their records" {
  play_on_book(mixed_book, () => {
    (secretary, coach) = (returning_user("admin"), returning_user("coach"))
    expect not public_steps(:snatch).has("Eve 50")
    secretary.send(Server.sample.remove())
    expect public_steps(:snatch) == ["Eve 50", "Bea 76", "Dee 120"]
    expect outstanding(secretary) == ["Ann snatch 50: withdrawn", "Cat snatch 110: Dee"]
    expect coach.send(Server.claims.mine()).size == 5
  })
}

test "removing the sample calls off the recalls that it caused, and keeps the real ones" {
  play_on_book(mixed_book, () => {
    secretary = returning_user("admin")
    for waiting in secretary.send(Server.trays.tray(:waiting)).rows {
      if waiting.lifter != "A\nB" { approve_claim(secretary, waiting.id) }
    }

    expect outstanding(secretary).any(it => it.starts_with("Bea snatch 76"))
    secretary.send(Server.sample.remove())
    expect public_steps(:snatch) == ["Eve 50", "Bea 76", "Dee 120"]
    expect outstanding(secretary) == ["Ann snatch 50: withdrawn", "Cat snatch 110: Dee"]
  })
}
