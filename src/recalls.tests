import calls { ExportCall }
import server/scenarios { TestClient, wait }
import ../share/card { card_for }
import ./account { joined, signed_in }
import ./desk { approve_claim, approved, withdraw_approval }
import ./main { play }

with scenarios

pub fn outstanding(secretary: TestClient) -> List<Text> {
  wanted = secretary.send(Server.recalls.list()).filter(it => not it.is_returned)
  wanted
    .map(it => {
      cause = if it.cause is :beaten(step) { step.lifter } else { "withdrawn" }
      group = if it.group is :open { "" } else { " {it.group.label}" }
      "{it.step.lifter}{group} {it.lift.name} {it.step.kilos}: {cause}"
    })
    .sorted()
}

pub fn returning(it: RecalledCertificate) -> ExportCall<()> {
  Server.recalls.set_returned(it.claim_id, it.group, it.lift, it.since, true)
}

test "a cancelled record is recalled, but not one that was broken later or never stood" {
  play(() => {
    (secretary, coach) = (signed_in("admin"), joined("coach"))
    _ = approved(secretary, coach, card_for("Ann", "2023-03-04", 80, 100))
    _ = approved(secretary, coach, card_for("Bea", "2025-05-10", 84, 110))
    _ = approved(secretary, coach, card_for("Cat", "2026-02-07", 83, 100))
    expect outstanding(secretary).is_empty()
    _ = approved(secretary, coach, card_for("Dee", "2024-06-01", 90, 104))
    expect outstanding(secretary) == ["Bea snatch 84: Dee", "Bea total 194: Dee"]
  })
}

test "a withdrawal recalls the claim's own certificate, and calls off those that it caused" {
  play(() => {
    (secretary, coach) = (signed_in("admin"), joined("coach"))
    _ = approved(secretary, coach, card_for("Bea", "2025-05-10", 84))
    late = approved(secretary, coach, card_for("Dee", "2024-06-01", 90))
    withdraw_approval(secretary, late)
    expect outstanding(secretary) == ["Dee snatch 90: withdrawn"]
  })
}

test "a certificate is ticked off, but not from a screen that missed its being issued again" {
  play(() => {
    (secretary, coach) = (signed_in("admin"), joined("coach"))
    _ = approved(secretary, coach, card_for("Bea", "2025-05-10", 84))
    late = approved(secretary, coach, card_for("Dee", "2024-06-01", 90))
    tick = returning(secretary.send(Server.recalls.list())[0])
    expect coach.send(tick) fails e and e.kind is :forbidden
    secretary.send(tick)
    expect outstanding(secretary).is_empty()

    withdraw_approval(secretary, late)
    expect secretary.send(tick) fails e and e.message.contains("has been restored")
    wait(1h)
    approve_claim(secretary, late)
    expect secretary.send(tick) fails e and e.message.contains("recalled again")
    expect outstanding(secretary) == ["Bea snatch 84: Dee"]
  })
}
