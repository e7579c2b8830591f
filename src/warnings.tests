import ../share/card { card_for }
import ./rows { Claim }

type Few = Int where 0 <= it <= 3

const names: [Str] = ["Gia", " GIA", "Ivy", "Jo"]
const years: [BirthYear?] = [none, 2008, 2009, 2009]

test "a list and a review give the same warnings" (drawn: List<(Few, Few, Few)>) {
  cards =
    drawn.map(((name, day, year)) => card_for(names[name], "2025-05-1{day}", 60, born: years[year]))
  lifters = Lifters(cards.map(card => Filed {
    id: "",
    owner: "",
    saved: Claim { card, sent_at: Moment.epoch() },
  }))

  for position, card in cards {
    others = cards[..position] + cards[position + 1..]
    expect lifters.has_duplicate(card) == others.any(it => is_duplicate(it, card))
    expect lifters.has_other_year(card) == others.any(it => gives_other_year(it, card))
  }
}
