// What the secretary is warned of, when a lifter's claims don't fit together or another claim would
// beat one.
import time
import unicode
import ../share/card { BirthYear, Card, Lift }
import ../share/groups { AgeGroup, Division }
import ./access { Filed }
import ./book
import ./history { Mark }

pub fn is_duplicate(other: Card, card: Card) -> Bool {
  other.date == card.date and is_same_lifter(other, card)
}

pub fn gives_other_year(other: Card, card: Card) -> Bool {
  other.birth_year is some(other_year)
    and card.birth_year is some(year)
    and other_year != year
    and is_same_lifter(other, card)
}

fn is_same_lifter(other: Card, card: Card) -> Bool {
  unicode.name_key(other.lifter) == unicode.name_key(card.lifter)
}

// The same warnings for a list, which can't compare each of its rows with every other claim. Add
// all the cards first, including those that you'll ask about.
pub type Lifters { by_name: Map<Text, Lifter> }

data Lifter { cards_by_day: Map<time.Date, Int> = Map(), years: Set<BirthYear> = Set() }

pub fn Lifters.new() -> Lifters { Lifters { by_name: Map() } }

pub fn Lifters.add(edit self, card: Card) {
  edit lifter = @by_name.get_or_insert(unicode.name_key(card.lifter), Lifter {})
  lifter.cards_by_day.get_or_insert(card.date, 0) += 1
  if card.birth_year is some(year) { lifter.years.add(year) }
}

pub fn Lifters.has_duplicate(self, card: Card) -> Bool {
  @by_name[unicode.name_key(card.lifter)].cards_by_day[card.date] > 1
}

pub fn Lifters.has_other_year(self, card: Card) -> Bool {
  card.birth_year is not none and @by_name[unicode.name_key(card.lifter)].years.size > 1
}

// The same for a review's warning of a waiting rival. A waiting lift has none just if it would be a
// step in a history of the waiting lifts alone.
pub type Rivals { unbeaten: Set<(Text, AgeGroup, Lift)> }

pub fn Rivals.among(waiting: [Filed]) -> Rivals {
  var marks = Map<(Division, Lift), List<Mark>>()
  for filed in waiting {
    lifted = filed.saved.lifted()
    for (group, lift) in filed.saved.card.records() {
      mark = book.mark_of(filed.id, lifted, lift) else continue
      marks.get_or_insert((lifted.division(group), lift), []).push(mark)
    }
  }

  var unbeaten = Set<(Text, AgeGroup, Lift)>()
  for (division, lift), competing in marks {
    for step in history.steps(competing) { unbeaten.add((step.claim_id, division.group, lift)) }
  }

  Rivals { unbeaten }
}

pub fn Rivals.would_beat(self, id: Text, would_set: [(AgeGroup, Lift)]) -> Bool {
  would_set.any(((group, lift)) => not @unbeaten.has((id, group, lift)))
}
