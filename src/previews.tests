import ../share/card { BirthYear, card_for }
import ../share/classes { WeightClass }
import ../share/steps { DivisionHistories, stakes_for }

type Few = Int where 0 <= it <= 4

const years: [BirthYear?] = [none, 2012, 2009, 2005, 1985]

// The form only has the public steps to go by, and the desk has every approved lift.
test "the form and the desk agree about a new claim" (
  lifts: List<(Few, Few, Few)>,
  new: (Few, Few, Few),
) {
  var db = state.empty_state()
  for position, (day, extra, year) in lifts {
    saved = Claim {
      card: card_for("Ann", "2025-05-1{day}", 80 + extra, born: years[year]),
      sent_at: Moment.epoch(),
    }

    db.approved().put("{position}", saved.lifted())
  }

  card = card_for("Bo", "2025-05-1{new.0}", 80 + new.1, born: years[new.2])
  on_the_form = card.divisions()
    .flat_map(division => book.histories(db, division))
    .map(it => it.stake_for(card.date, card.bests().kilos(it.lift)))
  expect on_the_form == stakes(db, "new", Claim { card, sent_at: Moment.epoch() + 1s })
}

test "the desk's list and a review agree about a waiting claim, whenever it was sent" (
  lifts: List<(Few, Few, Few, Few)>,
  waiting: (Few, Few, Few, Few),
) {
  var db = state.empty_state()
  for position, drawn in lifts { db.approved().put("{position}", drawn_claim(drawn).lifted()) }
  (held, saved) = (Holders(db), drawn_claim(waiting))
  listed = AgeGroup.all.reversed()
    .flat_map(group => [WeightClass.women_77, :women_69].map(class => {
      division = Division { class, group }
      DivisionHistories { division, histories: held.histories(db, division) }
    }))

  // This id comes between the others, for a tie of claims that were sent at the same moment.
  expect stakes_for(saved.card, effect(db, held, "1a", saved).sets, listed)
    == stakes(db, "1a", saved)
}

fn drawn_claim(drawn: (Few, Few, Few, Few)) -> Claim {
  (day, extra, year, second) = drawn
  Claim {
    card: card_for(
      "Ann",
      "2025-05-1{day}",
      80 + extra,
      [0, 100, 101, 100, 101][extra],
      born: years[year],
    ),
    sent_at: Moment.epoch() + 1s * second,
  }
}
