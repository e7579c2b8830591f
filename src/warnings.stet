// What the secretary is warned of: a duplicate, a different year of birth and a waiting rival. Each
// is worked out in two ways, plainly for a review and quickly for a list. Keep both, since the
// tests check the second against the first.
import time
import unicode
import ../share/card { BirthYear, Card, Lift }
import ../share/groups { AgeGroup, Division }
import ../share/steps { Stake }
import ../share/waiting { Warnings }
import ./access { Filed }
import ./book
import ./history { Mark }

// ## For a review, which compares its claim with each of the others

pub fn is_duplicate(other: Card, card: Card) -> Bool {
  other.date == card.date and is_same_lifter(other, card)
}

pub fn gives_other_year(other: Card, card: Card) -> Bool {
  other.birth_year is some(other_year)
    and card.birth_year is some(year)
    and other_year != year
    and is_same_lifter(other, card)
}

fn is_same_lifter(other: Card, card: Card) -> Bool {
  unicode.name_key(other.lifter) == unicode.name_key(card.lifter)
}

// Whether `other`, which is waiting, would cancel a record that `filed` would set.
pub fn is_rival(other: Filed, filed: Filed, stakes: [Stake]) -> Bool {
  if filed.saved.status is :approved { return false }
  if other.saved.card.weight_class() != filed.saved.card.weight_class() { return false }
  (lifted, other_lifted) = (filed.saved.lifted(), other.saved.lifted())
  stakes.any(stake => {
    stake.sets_record
      and other_lifted.groups.has(stake.group)
      and book.mark_of(filed.id, lifted, stake.lift) is some(own)
      and book.mark_of(other.id, other_lifted, stake.lift) is some(theirs)
      and theirs.keeps_out(own)
  })
}

// ## For a list, which can't afford that for each of its rows

pub type WarningIndex { lifters: Lifters, rivals: Rivals }

// Takes every claim, whatever its status.
pub fn WarningIndex.new(claims: [Filed]) -> WarningIndex {
  WarningIndex { lifters: Lifters(claims), rivals: Rivals(claims) }
}

// `filed` is a waiting one of those claims.
pub fn WarningIndex.warnings(self, filed: Filed, would_set: [(AgeGroup, Lift)]) -> Warnings {
  Warnings {
    has_duplicate: @lifters.has_duplicate(filed.saved.card),
    has_other_year: @lifters.has_other_year(filed.saved.card),
    has_rival: @rivals.would_beat(filed.id, would_set),
  }
}

type Lifters { by_name: Map<Text, Lifter> }

data Lifter { cards_by_day: Map<time.Date, Int> = Map(), years: Set<BirthYear> = Set() }

fn Lifters.new(claims: [Filed]) -> Lifters {
  var by_name = Map<Text, Lifter>()
  for filed in claims {
    card = filed.saved.card
    edit lifter = by_name.get_or_insert(unicode.name_key(card.lifter), Lifter {})
    lifter.cards_by_day.get_or_insert(card.date, 0) += 1
    if card.birth_year is some(year) { lifter.years.add(year) }
  }

  Lifters { by_name }
}

fn Lifters.has_duplicate(self, card: Card) -> Bool {
  @by_name[unicode.name_key(card.lifter)].cards_by_day[card.date] > 1
}

fn Lifters.has_other_year(self, card: Card) -> Bool {
  card.birth_year is not none and @by_name[unicode.name_key(card.lifter)].years.size > 1
}

// A waiting lift has no rival just if it would be a step in a history of the waiting lifts alone.
type Rivals { unbeaten: Set<(Text, AgeGroup, Lift)> }

fn Rivals.new(claims: [Filed]) -> Rivals {
  var marks = Map<(Division, Lift), List<Mark>>()
  for filed in claims {
    if filed.saved.status is not :waiting { continue }
    lifted = filed.saved.lifted()
    for (group, lift) in filed.saved.card.records() {
      mark = book.mark_of(filed.id, lifted, lift) else continue
      marks.get_or_insert((lifted.division(group), lift), []).push(mark)
    }
  }

  var unbeaten = Set<(Text, AgeGroup, Lift)>()
  for (division, lift), competing in marks {
    for step in history.steps(competing) { unbeaten.add((step.claim_id, division.group, lift)) }
  }

  Rivals { unbeaten }
}

fn Rivals.would_beat(self, id: Text, would_set: [(AgeGroup, Lift)]) -> Bool {
  would_set.any(((group, lift)) => not @unbeaten.has((id, group, lift)))
}
