import calls { Edit }
import server/scenarios { anonymous }
import ../share/card { Card, card_for }
import ./account { joined, signed_in }
import ./claims
import ./main { play }
import ./people

with scenarios

const unreadable: [Str] = ["\u{3164}", "\u{202e}", "Ann\u{202e}eeL", "A\nB", "A\u{0}"]
const real: [Str] = ["Zoë O’Neill-Łuk", "李雯雯", "علی\u{200c}رضا"]

fn with_name(card: Card, field: Str, name: Str) -> Card {
  match field {
    "lifter" => Card { ..card, lifter: name }
    "club" => Card { ..card, club: name }
    else => Card { ..card, meet: name }
  }
}

test "an unreadable lifter, club or meet is refused, and a real one in any script isn't" {
  play(() => {
    (ann, card, field) =
      (joined("ann"), card_for("Ann", "2025-05-10", 80), each("lifter", "club", "meet"))
    id = ann.send(Server.claims.send(card))
    for name in unreadable {
      changed = with_name(card, field, name)
      expect ann.send(Server.claims.send(changed)) fails e and e.field == field
      expect ann.send(Server.claims.correct(id, Edit.of(card, changed))) fails e
        and e.field == field
    }

    for name in real {
      _ = ann.send(Server.claims.send(with_name(card, field, name)))
    }

    expect ann.send(Server.claims.mine()).size == 1 + real.size
  })
}

test "nobody joins, is invited or is renamed under an unreadable name" {
  play(() => {
    (secretary, ann) = (signed_in("admin"), joined("ann"))
    for name in unreadable {
      joining = Server.account.join(name, "bo@example.com", "a-password", none)
      expect anonymous().send(joining) fails e and e.field == "name"
      expect secretary.send(Server.people.invite(name, "bo@example.com", :member)) fails e
        and e.field == "name"
      expect ann.send(Server.account.rename(Edit.of("ann", name))) fails e and e.kind is :invalid
    }

    for number, name in real {
      anonymous().send(Server.account.join(name, "joiner{number}@example.com", "a-password", none))
      secretary.send(Server.people.invite(name, "guest{number}@example.com", :member))
      expect ann.send(Server.account.rename(Edit.of(ann.send(Server.account.my_name()), name)))
        == name
    }
  })
}
