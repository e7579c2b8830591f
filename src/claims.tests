import server/scenarios { anonymous, wait }
import ../share/card { card_for }
import ./account { joined, signed_in }
import ./desk { approve_claim, approved, public_steps, seen_by, withdraw_approval }
import ./main { play }

with scenarios

test "a claim needs an account, a day that has come and a good lift" {
  play(() => {
    (ann, today) = (joined("ann"), card_for("Ann", "2027-03-01", 80))
    _ = ann.send(Server.claims.send(today))
    expect anonymous().send(Server.claims.send(today)) fails e and e.kind is :signed_out
    expect ann.send(Server.claims.send(card_for("Ann", "2027-03-02", 80))) fails e
      and e.message == "That day hasn't come yet."
    expect ann.send(Server.claims.send(card_for("Ann", "2027-03-01", 0, 0))) fails e
      and e.message.contains("nothing to claim")
  })
}

test "a corrected claim goes back to the secretary, who can't approve the card that she saw before" {
  play(() => {
    (secretary, ann) = (signed_in("admin"), joined("ann"))
    (first, second) = (card_for("Ann", "2025-05-10", 80), card_for("Ann", "2025-05-10", 90))
    id = ann.send(Server.claims.send(first))
    secretary.send(Server.desk.decline(seen_by(secretary, id), "The scoresheet differs."))
    seen = seen_by(secretary, id)
    _ = ann.send(Server.claims.correct(id, Edit.of(first, second)))

    sent = ann.send(Server.claims.details(id))
    expect sent.own == OwnClaim { id, card: second, status: :waiting }
    expect sent.decisions.map(it => it.reason) == ["The scoresheet differs."]
    expect secretary.send(Server.desk.approve(seen)) fails e and e.code == "changed_elsewhere"
  })
}

test "a claim can't be changed once it has been approved, even after a withdrawal" {
  play(() => {
    (secretary, ann, card) = (signed_in("admin"), joined("ann"), card_for("Ann", "2025-05-10", 80))
    id = approved(secretary, ann, card)
    if each(true, false) { withdraw_approval(secretary, id) }
    sent = ann.send(Server.claims.details(id))
    expect not sent.may_change
    expect ann.send(Server.claims.correct(id, Edit.of(card, card))) fails e and e.kind is :forbidden
    expect ann.send(Server.claims.take_back(Seen.of(sent.own))) fails e and e.kind is :forbidden
  })
}

test "only its claimant takes a claim back, and a stranger can't tell that it's there" {
  play(() => {
    (secretary, ann, bo) = (signed_in("admin"), joined("ann"), joined("bo"))
    id = ann.send(Server.claims.send(card_for("Ann", "2025-05-10", 80)))
    taking_back = Server.claims.take_back(Seen.of(ann.send(Server.claims.details(id)).own))
    expect bo.send(Server.claims.mine()).is_empty()
    expect bo.send(Server.claims.details(id)) fails e and e.kind is :not_found
    expect bo.send(taking_back) fails e and e.kind is :not_found
    expect secretary.send(taking_back) fails e and e.kind is :forbidden

    seen = seen_by(secretary, id)
    ann.send(taking_back)
    expect ann.send(Server.claims.mine()).is_empty()
    expect secretary.send(Server.desk.approve(seen)) fails e and e.message.contains("taken it back")
  })
}

test "a stranger who changes a claim is answered as if it weren't there, even with its true card" {
  play(() => {
    (ann, bo, card) = (joined("ann"), joined("bo"), card_for("Ann", "2025-05-10", 80))
    guess = Card { ..card, bodyweight: each(68.45, 68.40) }
    replies = [ann.send(Server.claims.send(card)), "no such id"].flat_map(id => [
      bo.post_call(Server.claims.take_back(Seen.of(OwnClaim {
        id,
        card: guess,
        status: :waiting,
      }))),
      bo.post_call(Server.claims.correct(id, Edit.of(guess, card))),
    ])

    expect replies.all(it => it.status() == 404 and it.body == replies[0].body)
  })
}

test "a claimant is told whether each lift is a record, was one, or was recalled" {
  play(() => {
    (secretary, ann, bo) = (signed_in("admin"), joined("ann"), joined("bo"))
    id = ann.send(Server.claims.send(card_for("Ann", "2025-05-10", 80, 100)))
    expect ann.send(Server.claims.mine())[0].standings.all(it => it.standing is :no_record)
    approve_claim(secretary, id)
    _ = approved(secretary, bo, card_for("Bo", "2024-06-01", 81, 0))
    _ = approved(secretary, bo, card_for("Bo", "2026-02-07", 60, 101))
    expect ann.send(Server.claims.mine())[0].standings.map(it => it.standing)
      == [:recalled, :former, :current]
  })
}

test "a same-day tie goes to the claim that was sent first, unless its card has changed since" {
  play(() => {
    (secretary, ann, card) = (signed_in("admin"), joined("ann"), card_for("Ann", "2025-05-10", 80))
    id = ann.send(Server.claims.send(card))
    wait(1m)
    _ = approved(secretary, joined("bo"), card_for("Bo", "2025-05-10", 80))
    wait(1m)
    (club, holder) = each(("Forge", "Ann 80"), ("Anvil", "Bo 80"))
    _ = ann.send(Server.claims.correct(id, Edit.of(card, Card { ..card, club })))
    approve_claim(secretary, id)
    expect public_steps(:snatch) == [holder]
  })
}

test "a coach may have 200 claims that haven't been approved, and no more" {
  play(() => {
    (secretary, coach) = (signed_in("admin"), joined("coach"))
    card = card_for("Ann", "2025-05-10", 80)
    var ids = List<Text>()
    for _ in 0..200 { ids.push(coach.send(Server.claims.send(card))) }
    expect coach.send(Server.claims.send(card)) fails e and e.message.contains("200 claims")
    _ = joined("bo").send(Server.claims.send(card))

    // A declined claim still counts, since its claimant can send it back to the desk.
    secretary.send(Server.desk.decline(seen_by(secretary, ids[0]), "No scoresheet."))
    expect coach.send(Server.claims.send(card)) fails e and e.kind is :invalid
    _ = coach.send(Server.claims.correct(ids[0], Edit.of(card, card)))

    approve_claim(secretary, ids[1])
    approve_claim(secretary, ids[2])
    withdraw_approval(secretary, ids[2])
    coach.send(Server.claims.take_back(Seen.of(OwnClaim { id: ids[3], card, status: :waiting })))
    for _ in 0..3 { _ = coach.send(Server.claims.send(card)) }
    expect coach.send(Server.claims.send(card)) fails e and e.kind is :invalid
  })
}

test "a secretary can enter more than that, as from an old paper book" {
  play(() => {
    secretary = signed_in("admin")
    for _ in 0..201 {
      _ = secretary.send(Server.claims.send(card_for("Ann", "2025-05-10", 80)))
    }

    expect secretary.send(Server.claims.mine()).size == 201
  })
}
