// A lifter's card: what they did at one meet. A form shows the message that follows each `where`.
import time
import ./classes { Bodyweight, Category, WeightClass, class_for }
import ./groups { AgeGroup, Division, groups_for, is_possible_age }

pub type Name = Text
  where not it.is_blank() and it.char_count() <= 80, "Enter a name of up to 80 characters."

pub type Club = Text where it.char_count() <= 80, "Keep the club's name to 80 characters."

// Until 1973 a total included the press.
pub type LiftDate = time.Date where it.year >= 1973, "The record book begins in 1973."

pub type BirthYear = Int where 0 <= it <= 9999, "Enter a year, such as 1998."

pub type Kilos = Int where 20 <= it <= 300, "Enter 20 to 300 kg."
pub type Outcome = good | missed

pub data Attempt { kilos: Kilos, outcome: Outcome }

// A lifter's three attempts at one lift.
pub data Attempts { first: Attempt, second: Attempt, third: Attempt }
  where may_follow(first, second) and may_follow(second, third),
    "The bar can't go down, and has to go up after a good lift."

pub fn may_follow(earlier: Attempt, later: Attempt) -> Bool {
  later.kilos > earlier.kilos or (later.kilos == earlier.kilos and earlier.outcome is :missed)
}

pub data Card {
  lifter: Name,
  club: Club,
  category: Category,
  meet: Name,
  date: LiftDate,
  bodyweight: Bodyweight,
  snatch: Attempts,
  clean_and_jerk: Attempts,
  birth_year: BirthYear? = none,
}

// The three kinds of record.
pub table Lift   | label: Str       | noun: Str {
  snatch         | "Snatch"         | "snatch"
  clean_and_jerk | "Clean and jerk" | "clean and jerk"
  total          | "Total"          | "total"
}

// As in "Junior snatch".
pub fn record_name(group: AgeGroup, lift: Lift) -> Text { "{group.label} {lift.noun}" }

// The heaviest good lift of each kind, or none if all three attempts were missed.
pub data Bests { snatch: Kilos?, clean_and_jerk: Kilos? }

pub fn Attempts.list(self) -> [Attempt; 3] { [@first, @second, @third] }

pub fn Attempts.best(self) -> Kilos? {
  claim (result is none) == @list().all(it => it.outcome is :missed)
  claim if result is some(best) {
    @list().has(Attempt { kilos: best, outcome: :good })
      and @list().all(it => it.outcome is :missed or it.kilos <= best)
  }

  // The bar never goes down, so the last good lift is the heaviest.
  @list().last_where(it => it.outcome is :good)?.kilos
}

pub fn Bests.kilos(self, lift: Lift) -> Size? {
  match lift {
    :snatch => try @snatch
    :clean_and_jerk => try @clean_and_jerk
    :total => (try @snatch) + (try @clean_and_jerk)
  }
}

pub fn Card.bests(self) -> Bests {
  Bests { snatch: @snatch.best(), clean_and_jerk: @clean_and_jerk.best() }
}

// What a card counts for in one record, worked out from its six attempts without the code above.
pub spec fn Card.counts_for(self, lift: Lift) -> Int? {
  match lift {
    :snatch => heaviest_good(@snatch)
    :clean_and_jerk => heaviest_good(@clean_and_jerk)
    :total => (try heaviest_good(@snatch)) + (try heaviest_good(@clean_and_jerk))
  }
}

spec fn heaviest_good(attempts: Attempts) -> Int? {
  heaviest = max(lifted(attempts.first), max(lifted(attempts.second), lifted(attempts.third)))
  if heaviest > 0 { heaviest } else { none }
}

spec fn lifted(attempt: Attempt) -> Int {
  if attempt.outcome is :good { attempt.kilos } else { 0 }
}

pub proof fn bests_are_the_cards(card: Card, lift: Lift) {
  claim card.bests().kilos(lift) == card.counts_for(lift)
}

pub fn Card.weight_class(self) -> WeightClass {
  claim result.category == @category and @bodyweight.units > result.over * 100
  claim if result.up_to is some(limit) { @bodyweight.units <= limit * 100 }

  class_for(@category, @bodyweight)
}

// The birthday makes no difference.
pub fn age_on(date: time.Date, birth_year: BirthYear?) -> Int? { date.year - (try birth_year) }

pub fn Card.age(self) -> Int? { age_on(@date, @birth_year) }

pub fn Card.has_possible_age(self) -> Bool {
  claim result == if @birth_year is some(year) { 10 <= @date.year - year <= 100 }

  is_possible_age(@age() else return true)
}

pub fn Card.groups(self) -> List<AgeGroup> {
  claim every group: AgeGroup { result.has(group) == @fits(group) }

  groups_for(@age())
}

pub fn Card.division(self, group: AgeGroup) -> Division {
  Division { class: @weight_class(), group }
}

// The divisions that a card competes in, in the order of its groups.
pub fn Card.divisions(self) -> List<Division> { @groups().map(group => @division(group)) }

// The records that a card competes for, with each group's three together.
pub fn Card.records(self) -> List<(AgeGroup, Lift)> {
  claim every group: AgeGroup {
    every lift: Lift { result.has((group, lift)) == @fits(group) }
  }

  @groups().flat_map(group => Lift.all.map(lift => (group, lift)))
}

// Whether a card counts in a group, worked out without the code above.
pub spec fn Card.fits(self, group: AgeGroup) -> Bool {
  group.is_for(if @birth_year is some(year) { @date.year - year } else { none })
}

pub spec fn Card.is_in(self, division: Division) -> Bool {
  @weight_class() == division.class and @fits(division.group)
}

// The server doesn't know where a meet was, so it allows the date in the world's earliest time
// zone.
pub fn Card.has_happened(self, now: Moment) -> Bool {
  claim if now >= Moment.epoch() { result == (@date.start_of_day() - 14h <= now) }

  @date <= time.date(now + 14h)
}
