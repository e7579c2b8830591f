// A waiting claim, as the desk's list has it.
import format { Flat }
import ./card { Bests, Card, Lift }
import ./cases { Case, Version }
import ./groups { AgeGroup }
import ./steps { DivisionHistories, stakes_for }

// What she needs to check a claim and approve it from the list. `bests` are the card's, for the
// list to sort by. `Flat` sends the warnings as this record's own fields.
pub data Waiting {
  card: Card,
  bests: Bests,
  warnings: Flat<Warnings>,
  version: Version,
  would_set: List<(AgeGroup, Lift)>,
  is_held_up_by_sample: Bool,
}

// The case that its review has. The server refuses a press that sends any other.
pub fn Waiting.case(self, id: Str, histories: [DivisionHistories]) -> Case {
  stakes = stakes_for(@card, @would_set, histories)
  Case { id, card: @card, status: :waiting, version: @version, stakes }
}

// Which of its review's warnings a row is marked with. src/warnings.stet works them out.
pub data Warnings { has_duplicate: Bool, has_other_year: Bool, has_rival: Bool }

pub fn Warnings.labels(self) -> List<Text> {
  // A new warning won't compile until it's listed here.
  Warnings { has_duplicate, has_other_year, has_rival } = self
  var labels = List<Text>()
  if has_duplicate { labels.push("Duplicate") }
  if has_other_year { labels.push("Different year") }
  if has_rival { labels.push("Waiting rival") }
  labels
}
