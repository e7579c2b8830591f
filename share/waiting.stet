// A waiting claim, as the desk's list has it.

// Which of its review's warnings a row is marked with. src/warnings.stet works them out.
pub data Warnings { has_duplicate: Bool, has_other_year: Bool, has_rival: Bool }

pub fn Warnings.labels(self) -> List<Text> {
  // A new warning won't compile until it's listed here.
  Warnings { has_duplicate, has_other_year, has_rival } = self
  var labels = List<Text>()
  if has_duplicate { labels.push("Duplicate") }
  if has_other_year { labels.push("Different year") }
  if has_rival { labels.push("Waiting rival") }
  labels
}
