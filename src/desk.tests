import calls { Edit }
import tasks
import server/scenarios { TestClient, anonymous, kill, start, wait }
import ../share/card { Card, Lift, card_for }
import ../share/groups { AgeGroup }
import ./account { joined, signed_in }
import ./claims
import ./main { play }
import ./people { invited }
import ./recalls { outstanding }
import ./records

with scenarios

pub fn seen_by(secretary: TestClient, id: Str) -> Seen<Case> {
  Seen.of(secretary.send(Server.desk.review(id)).case)
}

pub fn approve_claim(secretary: TestClient, id: Str) {
  secretary.send(Server.desk.approve(seen_by(secretary, id)))
}

pub fn withdraw_approval(secretary: TestClient, id: Str) {
  secretary.send(Server.desk.withdraw(seen_by(secretary, id), "The scales were wrong."))
}

// Has a card sent and approved, and returns the claim's id.
pub fn approved(secretary: TestClient, claimant: TestClient, card: Card) -> Text {
  id = claimant.send(Server.claims.send(card))
  approve_claim(secretary, id)
  id
}

// The steps that a visitor is sent for a record of the women's 69 kg class.
pub fn public_steps(lift: Lift, group: AgeGroup = :open) -> List<Text> {
  histories = anonymous().send(Server.records.histories(:women_69, group: group))
  histories[Int(lift)].steps.map(step => "{step.lifter} {step.kilos}")
}

// The same for all three records of a group, as in "Ann 80 / Bo 90, Ann 100 / Ann 180".
pub fn public_book(group: AgeGroup) -> Text {
  Lift.all.map(lift => public_steps(lift, group: group).join(", ")).join(" / ")
}

// The groups that have a record in the women's 69 kg class.
pub fn groups_in_use() -> List<AgeGroup> {
  AgeGroup.all.filter(group => Lift.all.any(it => not public_steps(it, group: group).is_empty()))
}

test "a claim counts once it's approved, for its best good lifts and their total" {
  play(() => {
    (secretary, coach) = (signed_in("admin"), joined("coach"))
    id = coach.send(Server.claims.send(card_for("Ann", "2025-05-10", 80, 101)))
    expect public_steps(:snatch).is_empty()
    approve_claim(secretary, id)
    expect Lift.all.map(lift => public_steps(lift)[0]) == ["Ann 80", "Ann 101", "Ann 181"]
    expect approve_claim(secretary, id) fails e
      and e.message == "That can't be done to a claim that's approved."
  })
}

test "a lift counts only in its own class, and a card with no good jerk has no total" {
  play(() => {
    (secretary, coach) = (signed_in("admin"), joined("coach"))
    _ = approved(secretary, coach, Card { ..card_for("Bea", "2024-01-06", 99), bodyweight: 69.01 })
    _ = approved(secretary, coach, Card { ..card_for("Cal", "2024-01-06", 99), category: :men })
    _ = approved(secretary, coach, card_for("Ann", "2025-05-10", 80, 0))
    expect public_steps(:snatch) == ["Ann 80"] and public_steps(:total).is_empty()
  })
}

test "a late claim is checked against the record on its day, and shows what it would cancel" {
  play(() => {
    (secretary, coach) = (signed_in("admin"), joined("coach"))
    _ = approved(secretary, coach, card_for("Ann", "2023-03-04", 80))
    _ = approved(secretary, coach, card_for("Bea", "2025-05-10", 84))
    _ = approved(secretary, coach, card_for("Cat", "2026-02-07", 88))
    late = coach.send(Server.claims.send(card_for("Dee", "2024-06-01", 84)))

    snatch = copy seen_by(secretary, late).value.stakes[0]
    expect snatch.standing()?.lifter == "Ann" and snatch.sets_record
    expect snatch.displaced.map(step => step.lifter) == ["Bea"]
    approve_claim(secretary, late)
    expect public_steps(:snatch) == ["Ann 80", "Dee 84", "Cat 88"]
  })
}

test "an approval is refused if it would now cancel a record that she hasn't seen" {
  play(() => {
    (secretary, coach) = (signed_in("admin"), joined("coach"))
    late = coach.send(Server.claims.send(card_for("Dee", "2024-06-01", 90)))
    seen = seen_by(secretary, late)
    _ = approved(secretary, coach, card_for("Bea", "2025-05-10", 84))
    expect secretary.send(Server.desk.approve(seen)) fails e
      and e.message.contains("Check it again")
    expect public_steps(:snatch) == ["Bea 84"]
  })
}

test "an approval is refused after a change that has been undone, but not if no history changed" {
  play(() => {
    (secretary, coach) = (signed_in("admin"), joined("coach"))
    card = card_for("Dee", "2025-05-10", 90)
    _ = approved(secretary, coach, card_for("Ann", "2023-03-04", 80))
    id = coach.send(Server.claims.send(card))
    seen = seen_by(secretary, id)
    wait(1m)
    change = each("card", "record", "no record")
    if change == "card" {
      other = card_for("Dee", "2025-05-10", 95)
      _ = coach.send(Server.claims.correct(id, Edit.of(card, other)))
      _ = coach.send(Server.claims.correct(id, Edit.of(other, card)))
    } else {
      beas = card_for("Bea", "2024-06-01", if change == "record" { 81 } else { 80 })
      withdraw_approval(secretary, approved(secretary, coach, beas))
    }

    _ = secretary.post_call(Server.desk.approve(seen))
    expect public_steps(:snatch).has("Dee 90") == (change == "no record")
  })
}

test "she's warned of a waiting claim from the same day that would take the record" {
  play(() => {
    (secretary, coach) = (signed_in("admin"), joined("coach"))
    _ = coach.send(Server.claims.send(card_for("Ann", "2025-05-10", 82)))
    wait(1m)
    id = coach.send(Server.claims.send(card_for("Bea", "2025-05-10", 82)))
    wait(1m)
    _ = coach.send(Server.claims.send(card_for("Cat", "2025-05-10", 82)))
    _ = coach.send(Server.claims.send(card_for("Dee", "2025-05-10", 84)))
    expect secretary.send(Server.desk.review(id)).rivals.map(it => it.lifter) == ["Dee", "Ann"]
  })
}

test "a claimant can't review or approve their own claim" {
  play(() => {
    (secretary, ann) = (signed_in("admin"), joined("ann"))
    id = ann.send(Server.claims.send(card_for("Ann", "2025-05-10", 80)))
    expect ann.send(Server.desk.review(id)) fails e and e.kind is :forbidden
    expect ann.send(Server.desk.approve(seen_by(secretary, id))) fails e and e.kind is :forbidden
  })
}

test "a withdrawal restores what the claim displaced, unless another lift also beats it" {
  play(() => {
    (secretary, coach) = (signed_in("admin"), joined("coach"))
    _ = approved(secretary, coach, card_for("Ann", "2025-05-10", 80))
    _ = approved(secretary, coach, card_for("Bea", "2026-02-07", 85))
    heaviest = approved(secretary, coach, card_for("Cat", "2023-03-04", 90))
    _ = approved(secretary, coach, card_for("Dee", "2024-06-01", 82))
    expect public_steps(:snatch) == ["Cat 90"]
    withdraw_approval(secretary, heaviest)
    expect public_steps(:snatch) == ["Dee 82", "Bea 85"]
    approve_claim(secretary, heaviest)
    expect public_steps(:snatch) == ["Cat 90"]
  })
}

test "only a waiting claim is declined, and only an approval is withdrawn" {
  play(() => {
    (secretary, ann) = (signed_in("admin"), joined("ann"))
    id = ann.send(Server.claims.send(card_for("Ann", "2025-05-10", 80)))
    expect withdraw_approval(secretary, id) fails e and e.kind is :invalid
    secretary.send(Server.desk.decline(seen_by(secretary, id), "No scoresheet."))
    expect public_steps(:snatch).is_empty()
    approve_claim(secretary, id)
    expect secretary.send(Server.desk.decline(seen_by(secretary, id), "No.")) fails e
      and e.kind is :invalid
    expect public_steps(:snatch) == ["Ann 80"]
  })
}

test "the history is the same in all 24 orders of approving four claims" {
  play(() => {
    (secretary, coach) = (signed_in("admin"), joined("coach"))
    var ids = [
      card_for("Ann", "2024-06-01", 84), card_for("Bea", "2024-06-01", 84),
      card_for("Cat", "2025-05-10", 84), card_for("Dee", "2023-03-04", 80),
    ].map(card => {
      wait(1m)
      coach.send(Server.claims.send(card))
    })

    for order in 0..24 {
      var left = copy ids
      while not left.is_empty() {
        position = order / [1, 12, 4, 1][left.size - 1] % left.size
        approve_claim(secretary, left.remove(position))
      }

      expect public_steps(:snatch) == ["Dee 80", "Ann 84"]
      for id in ids { withdraw_approval(secretary, id) }
    }
  })
}

// ## Age groups

test "a lift counts in its own Masters band only, in all six orders of approval" {
  play(() => {
    (secretary, coach) = (signed_in("admin"), joined("coach"))
    ids = [
      card_for("Di", "2024-12-31", 70, 90, born: 1985),
      card_for("Di", "2025-01-01", 65, 85, born: 1985),
      card_for("Eve", "2023-03-01", 75, 95, born: 1980),
    ].map(card => coach.send(Server.claims.send(card)))

    for position in each([0, 1, 2], [0, 2, 1], [1, 0, 2], [1, 2, 0], [2, 0, 1], [2, 1, 0]) {
      approve_claim(secretary, ids[position])
    }

    expect groups_in_use() == [:open, :masters_35, :masters_40]
    expect public_book(:open) == "Eve 75 / Eve 95 / Eve 170"
    expect public_book(:masters_40) == "Eve 75 / Eve 95 / Eve 170"
    expect public_book(:masters_35) == "Di 70 / Di 90 / Di 160"

    withdraw_approval(secretary, ids[2])
    expect public_book(:open) == "Di 70 / Di 90 / Di 160"
    expect public_book(:masters_40) == "Di 65 / Di 85 / Di 150"
    expect public_book(:masters_35) == "Di 70 / Di 90 / Di 160"
  })
}

test "she's warned of the same lifter's other years on any claim, but not of a blank one" {
  play(() => {
    (secretary, coach) = (signed_in("admin"), joined("coach"))
    id = coach.send(Server.claims.send(card_for("Gia", "2025-08-01", 61, born: 2009)))
    heavier = Card { ..card_for("gia ", "2023-03-04", 50, born: 2008), bodyweight: 70.00 }
    withdraw_approval(secretary, approved(secretary, joined("gia"), heavier))
    _ = coach.send(Server.claims.send(card_for("GIA", "2026-02-07", 62, born: 1990)))
    _ = coach.send(Server.claims.send(card_for("Gia", "2024-06-01", 55, born: 2009)))
    _ = coach.send(Server.claims.send(card_for("Ivy", "2024-06-01", 55, born: 2007)))
    blank = coach.send(Server.claims.send(card_for("Gia", "2024-06-02", 55)))

    expect secretary.send(Server.desk.review(id)).other_years.map(it => it.lifter)
      == ["GIA", "gia "]
    expect secretary.send(Server.desk.review(blank)).other_years.is_empty()
  })
}

// ## Between people

test "of two secretaries who approve rival claims at once, the second has to look again" {
  play(() => {
    secretaries = [signed_in("admin"), invited("moira", :secretary).0]
    coach = joined("coach")
    cards = [card_for("Bea", "2025-05-10", 84), card_for("Dee", "2024-06-01", 90)]
    ids = cards.map(card => coach.send(Server.claims.send(card)))
    approvals = ids.map(id => Server.desk.approve(seen_by(secretaries[0], id)))
    simulate(only: [], () => {
      replies = tasks.map_index(2, i => secretaries[i].post_call(approvals[i]))
      expect replies.count(reply => reply.status() == 200) == 1
      approve_claim(secretaries[0], if replies[0].status() == 200 { ids[1] } else { ids[0] })
      expect public_steps(:snatch) == ["Dee 90"]
    })
  })
}

test "a correction and an approval race, and the book never has a card that she didn't see" {
  play(() => {
    (secretary, ann, card) = (signed_in("admin"), joined("ann"), card_for("Ann", "2025-05-10", 80))
    id = ann.send(Server.claims.send(card))
    approving = Server.desk.approve(seen_by(secretary, id))
    correcting = Server.claims.correct(id, Edit.of(card, card_for("Ann", "2025-05-10", 120)))
    simulate(only: [], () => {
      replies = tasks.map_index(2, i => if i == 0 {
        secretary.post_call(approving)
      } else {
        ann.post_call(correcting)
      })

      expect replies.count(reply => reply.status() == 200) == 1
      expect public_steps(:snatch).join(",")
        == if replies[0].status() == 200 { "Ann 80" } else { "" }
    })
  })
}

test "an approval and its recall are saved once, whatever happens to the server" {
  set_time_limit(2m)
  play(() => {
    (secretary, coach) = (signed_in("admin"), joined("coach"))
    _ = approved(secretary, coach, card_for("Bea", "2025-05-10", 84))
    late = coach.send(Server.claims.send(card_for("Dee", "2024-06-01", 90)))
    approving = Server.desk.approve(seen_by(secretary, late))
    same_call = secretary.with_header("idempotency-key", "approval")
    _ = simulate(() => same_call.post_call(approving))
    same_call.send(approving)
    kill()
    start([])
    expect public_steps(:snatch) == ["Dee 90"]
    expect outstanding(secretary) == ["Bea snatch 84: Dee"]
    expect coach.send(Server.claims.details(late)).decisions.size == 1
  })
}
