import server/scenarios { anonymous }
import ../share/card { card_for }
import ./account { joined, signed_in }
import ./desk { approve_claim, approved, public_steps, withdraw_approval }
import ./main { play }
import ./recalls { outstanding }
import ./records
import ./claims
import ./trays

with scenarios

test "the sample fills every record, and only a secretary loads it, once" {
  play(() => {
    secretary = signed_in("admin")
    expect joined("ann").send(Server.sample.load()) fails e and e.kind is :forbidden
    secretary.send(Server.sample.load())
    for class in WeightClass.all {
      expect anonymous().send(Server.records.histories(class)).all(it => not it.steps.is_empty())
    }

    expect not outstanding(secretary).is_empty()
    expect secretary.send(Server.sample.load()) fails e and e.kind is :invalid
  })
}

test "the sample isn't loaded into a book that's in use" {
  play(() => {
    secretary = signed_in("admin")
    _ = approved(secretary, joined("ann"), card_for("Ann", "2025-05-10", 50))
    expect secretary.send(Server.sample.load()) fails e and e.message.contains("empty record book")
  })
}

test "removing the sample leaves just the real claims and their records" {
  play(() => {
    (secretary, coach) = (signed_in("admin"), joined("coach"))
    secretary.send(Server.sample.load())
    _ = approved(secretary, coach, card_for("Ann", "2024-06-01", 50))
    _ = approved(secretary, coach, card_for("Bea", "2025-05-10", 120))
    expect not public_steps(:snatch).has("Ann 50")
    secretary.send(Server.sample.remove())
    expect public_steps(:snatch) == ["Ann 50", "Bea 120"]
    expect outstanding(secretary).is_empty() and coach.send(Server.claims.mine()).size == 2
  })
}

test "removing the sample calls off the recalls that it caused, and keeps the real ones" {
  play(() => {
    (secretary, coach) = (signed_in("admin"), joined("coach"))
    withdraw_approval(secretary, approved(secretary, coach, card_for("Ann", "2020-06-06", 50)))
    secretary.send(Server.sample.load())
    _ = approved(secretary, coach, card_for("Bea", "2023-01-07", 76))
    _ = approved(secretary, coach, card_for("Cat", "2026-02-07", 110))
    _ = approved(secretary, coach, card_for("Dee", "2026-01-03", 120))
    for invented in secretary.send(Server.trays.tray(:waiting)).rows {
      approve_claim(secretary, invented.id)
    }

    expect outstanding(secretary).any(it => it.starts_with("Bea snatch 76"))
    secretary.send(Server.sample.remove())
    expect public_steps(:snatch) == ["Bea 76", "Dee 120"]
    expect outstanding(secretary) == ["Ann snatch 50: withdrawn", "Cat snatch 110: Dee"]
  })
}
