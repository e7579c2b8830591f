import calls { Edit }
import server/scenarios { anonymous }
import ../share/card { Card, card_for }
import ./account { joined, signed_in }
import ./claims
import ./main { play }
import ./people

const unreadable: [Str] = ["\u{3164}", "\u{202e}", "Ann\u{202e}eeL", "A\nB", "A\u{0}"]
const real: [Str] = ["Zoë O’Neill-Łuk", "李雯雯", "علی\u{200c}رضا"]

fn with_name(card: Card, field: Str, name: Str) -> Card {
  match field {
    "lifter" => Card { ..card, lifter: name }
    "club" => Card { ..card, club: name }
    else => Card { ..card, meet: name }
  }
}

test "an unreadable lifter, club or meet is refused, and a real one in any script isn't"
    with scenarios {
  play(() => {
    (ann, card, field) =
      (joined("ann"), card_for("Ann", "2025-05-10", 80), each("lifter", "club", "meet"))
    id = ann.send(Server.claims.send(card))
    for name in unreadable {
      changed = with_name(card, field, name)
      expect ann.send(Server.claims.send(changed)) fails e and e.field == field
      expect ann.send(Server.claims.correct(id, Edit.of(card, changed))) fails e
        and e.field == field
    }

    for name in real {
      _ = ann.send(Server.claims.send(with_name(card, field, name)))
    }

    expect ann.send(Server.claims.mine()).size == 1 + real.size
  })
}

test "nobody joins, is invited or is renamed under an unreadable name" with scenarios {
  play(() => {
    (secretary, ann) = (signed_in("admin"), joined("ann"))
    for name in unreadable {
      joining = Server.account.join(name, "bo@example.com", "a-password", none)
      expect anonymous().send(joining) fails e and e.field == "name"
      expect secretary.send(Server.people.invite(name, "bo@example.com", :member)) fails e
        and e.field == "name"
      expect ann.send(Server.account.rename(Edit.of("ann", name))) fails e and e.kind is :invalid
    }

    for number, name in real {
      anonymous().send(Server.account.join(name, "joiner{number}@example.com", "a-password", none))
      secretary.send(Server.people.invite(name, "guest{number}@example.com", :member))
      expect ann.send(Server.account.rename(Edit.of(ann.send(Server.account.my_name()), name)))
        == name
    }
  })
}

// As NOTES.md lists them, and not by Unicode's categories.
fn is_banned(code: Int) -> Bool {
  code is 0..=0x1f | 0x7f..=0x9f | 0x2028..=0x202e | 0x2066..=0x2069
}

test "in a visible name, just the controls, line breaks and direction controls are refused" {
  for code in 0..=0x10ffff {
    c = Char.of(code) else continue
    expect is_acceptable("A{c}", none) == not is_banned(code)
  }
}

test "spaces, fillers, joiners and marks aren't visible, however they're mixed" {
  unseen: [Str] = [
    " ",
    "\u{a0}",
    "\u{ad}",
    "\u{301}",
    "\u{34f}",
    "\u{61c}",
    "\u{115f}",
    "\u{1160}",
    "\u{17b4}",
    "\u{180e}",
    "\u{200b}",
    "\u{200c}",
    "\u{200f}",
    "\u{2060}",
    "\u{2800}",
    "\u{3000}",
    "\u{3164}",
    "\u{fe0f}",
    "\u{feff}",
    "\u{ffa0}",
    "\u{e0041}",
  ]

  for first in unseen {
    for second in unseen {
      expect not is_acceptable("{first}{second}", none)
      for seen in ["a", "7", "-", "€", "李", "ع", "क", "한"] {
        expect is_acceptable("{first}{seen}{second}", none)
      }
    }
  }
}

test "a club may be empty or only spaces, but not otherwise unseen" {
  (club, is_allowed) =
    each(("", true), ("  ", true), ("\u{3000}", true), ("\n", false), ("\u{200b}", false))
  expect (unacceptable_field(Card { ..card_for("Ann", "2025-05-10", 80), club }, none) is none)
    == is_allowed
}

type Piece = letter | space | filler | joiner | newline | override

table Piece.text(self) -> Str {
  :letter   => "é"
  :space    => " "
  :filler   => "\u{3164}"
  :joiner   => "\u{200c}"
  :newline  => "\n"
  :override => "\u{202e}"
}

test "the server saves a name or says what's wrong with it, whatever it's made of" (
  drawn: List<[Piece; 3]>,
) with scenarios {
  play(() => {
    var ann = joined("ann")
    for at, pieces in drawn {
      // One account may only have 200 claims waiting.
      if at > 0 and at % 200 == 0 { ann = joined("ann{at}") }
      name = pieces.map(it => it.text()).join("")
      if name.is_blank() { continue }  // Its type refuses that before it's sent.
      is_readable = pieces.has(:letter) and not pieces.any(it => it is :newline | :override)
      replies = [
        ann.post_call(Server.claims.send(card_for(name, "2025-05-10", 80))),
        ann.post_call(Server.account.rename(Edit.of(ann.send(Server.account.my_name()), name))),
      ]

      expect replies.all(it => if is_readable {
        it.status() == 200
      } else {
        it.contains("Use a name")
      })
    }
  })
}
