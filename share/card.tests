// Writes attempts as a scoresheet does, where a miss is negative.
pub fn attempts(first: Int, second: Int, third: Int) -> Attempts {
  Attempts { first: attempt(first), second: attempt(second), third: attempt(third) }
}

fn attempt(signed: Int) -> Attempt {
  Attempt { kilos: signed.abs(), outcome: if signed > 0 { :good } else { :missed } }
}

pub fn day(text: Str) -> time.Date { time.Date.parse(text) else panic("that isn't a date") }

// A card in the women's 69 kg class. Each best lift is a second attempt, before a heavier miss. A
// best of 0 stands for three misses.
pub fn card_for(
  lifter: Str,
  date: Str,
  snatch: Int,
  clean_and_jerk: Int = 0,
  born: BirthYear? = none,
) -> Card {
  Card {
    lifter,
    club: "Forge",
    category: :women,
    meet: "County Open",
    date: day(date),
    bodyweight: 68.45,
    snatch: attempts_with_best(snatch),
    clean_and_jerk: attempts_with_best(clean_and_jerk),
    birth_year: born,
  }
}

fn attempts_with_best(best: Int) -> Attempts {
  if best == 0 { attempts(-200, -200, -200) } else { attempts(best - 3, best, -(best + 2)) }
}

test "the best lift is the heaviest good one" {
  expect attempts(80, 83, -85).best() == 83
  expect attempts(80, -83, -85).best() == 80
  expect attempts(-80, -80, 80).best() == 80
  expect attempts(-80, -80, -81).best() is none
}

test "a total needs a good lift of each kind" {
  expect card_for("Ann", "2025-05-10", 80, 101).bests().kilos(:total) == 181
  expect card_for("Ann", "2025-05-10", 80, 0).bests().kilos(:total) is none
  expect card_for("Ann", "2025-05-10", 0, 101).bests().kilos(:total) is none
}

test "the bar never goes down, and goes up after a good lift" {
  expect may_follow(attempt(80), attempt(81)) and may_follow(attempt(-80), attempt(80))
  expect not may_follow(attempt(80), attempt(each(80, 79, -80)))
  expect not may_follow(attempt(-80), attempt(79))
}

test "a lift has happened once its day has begun somewhere" {
  card = card_for("Ann", "2025-05-10", 80)
  expect card.has_happened(day("2025-05-09").start_of_day() + 10h)
  expect not card.has_happened(day("2025-05-09").start_of_day() + 599m)
}

test "the groups go by the lift's year less the year of birth, whatever the day" {
  date = each("2025-01-01", "2025-12-31")
  expect card_for("Ann", date, 80).groups() == [:open]
  cases: List<(List<BirthYear>, Text)> = [
    ([2015, 2013, 2004, 1991], "Open"),
    ([2012, 2011], "Open, Youth"),
    ([2010, 2008], "Open, Youth, Junior"),
    ([2007, 2005], "Open, Junior"),
    ([1990, 1986], "Open, Masters 35–39"),
    ([1985], "Open, Masters 40–44"),
    ([1946], "Open, Masters 75–79"),
    ([1945, 1925], "Open, Masters 80+"),
  ]

  for (years, labels) in cases {
    for year in years {
      card = card_for("Ann", date, 80, born: year)
      expect card.has_possible_age() and card.groups().map(it => it.label).join(", ") == labels
    }
  }
}

test "each Masters band's label gives its ages" {
  age = each(35..80)
  youngest = age - age % 5
  expect groups_for(age)[1].label == "Masters {youngest}–{youngest + 4}"
}
