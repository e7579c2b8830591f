// Invented lifters, clubs and meets, for trying the app.
import random
import time
import ../share/card { Attempt, Attempts, BirthYear, Card, Lift }
import ../share/classes { Hundredths, WeightClass }

const women: [Str] = [
  "Ada", "Bryony", "Carys", "Dilys", "Esme", "Farah", "Greta", "Hana", "Imogen", "Jun", "Keziah",
  "Lena", "Maeve",
]

const men: [Str] = [
  "Amos", "Bram", "Callum", "Dara", "Emeka", "Fintan", "Goran", "Hugo", "Idris", "Jonas", "Kofi",
  "Lev", "Milo",
]

const surnames: [Str] = [
  "Ashdown", "Brandvold", "Cartmel", "Dunmore", "Eze", "Fairlie", "Garside", "Holloway", "Iqbal",
  "Jessop", "Kowal", "Lindqvist", "Marwood", "Nakai", "Orrell", "Pemberton", "Quarrie", "Rasmussen",
  "Sandhu",
]

const clubs: [Str] = [
  "Anvil Street", "Canal Works", "Eastmoor Barbell", "Harbour Lifters", "Old Foundry",
  "Tannery Lane",
]

const meet_names: [Str] = ["Spring Open", "County Championships", "Harbour Cup", "Autumn Classic"]

// Two meets a year, from 2019 to 2026.
const meet_count = 16

// A record on the first day of the book, in the order of `WeightClass.all`.
const first_snatches = [52, 56, 60, 64, 70, 74, 78, 83, 84, 91, 97, 103, 112, 120, 127, 133]

// The lifters take these in turn, as their ages when they first compete.
const first_ages = [37, 16, 42, 18, 25, 15, 46]

// A claim that comes late. It beats the records of its day by these many kilograms.
data Late { class: WeightClass, meet: Int, snatch_by: Int, clean_and_jerk_by: Int }

const already_approved = Late { class: :men_75, meet: 4, snatch_by: 4, clean_and_jerk_by: -2 }

const still_waiting: [Late] = [
  Late { class: :women_69, meet: 6, snatch_by: 5, clean_and_jerk_by: 4 },
  Late { class: :men_95, meet: 15, snatch_by: -3, clean_and_jerk_by: 2 },
  Late { class: :women_53, meet: 11, snatch_by: 0, clean_and_jerk_by: -4 },
  Late { class: :men_over_110, meet: 9, snatch_by: 1, clean_and_jerk_by: 7 },
  Late { class: :women_69, meet: 10, snatch_by: 1, clean_and_jerk_by: 1 },
  Late { class: :women_86, meet: 15, snatch_by: 2, clean_and_jerk_by: 3 },
]

fn meet_date(meet: Int) -> time.Date {
  time.Date.of(2019 + meet / 2, 3 + meet % 2 * 6 + meet % 3, 2 + meet * 7 % 25)
    else panic("that's a date")
}

// Each class's results, oldest first. Most of them set a record or two.
pub fn results(class: WeightClass) -> List<Card> {
  var rng = random.new(u64(Int(class) + 7)), cards = List<Card>()
  var snatch = first_snatches[Int(class)], clean_and_jerk = snatch * 5 / 4
  for meet in 0..meet_count {
    if meet > 0 and rng.below(5) >= 2 { continue }
    cards.push(
      card(class, lifter: meet / 5, meet: meet, snatch: snatch, clean_and_jerk: clean_and_jerk)
    )
    snatch += rng.below(4)
    clean_and_jerk += 1 + rng.below(4)
  }

  cards
}

pub fn late_and_approved() -> Card { late_card(already_approved) }
pub fn late_and_waiting() -> List<Card> { still_waiting.reversed().map(late_card) }

fn late_card(late: Late) -> Card {
  card(
    late.class,
    lifter: 4,
    meet: late.meet,
    snatch: record_on_the_day(late, :snatch) + late.snatch_by,
    clean_and_jerk: record_on_the_day(late, :clean_and_jerk) + late.clean_and_jerk_by,
  )
}

fn record_on_the_day(late: Late, lift: Lift) -> Int {
  so_far = results(late.class).filter(it => it.date <= meet_date(late.meet))
  so_far.filter_map(it => it.bests().kilos(lift)).max()
    else panic("every class was at the first meet")
}

// `lifter` numbers the lifters of a class.
fn card(class: WeightClass, lifter: Int, meet: Int, snatch: Int, clean_and_jerk: Int) -> Card {
  person = Int(class) * 5 + lifter
  first_names = if class.category is :women { women } else { men }
  limit = class.up_to else class.over + 9
  Card {
    lifter: "{first_names[person * 3 % first_names.size]} {surnames[person * 7 % surnames.size]}",
    club: clubs[person % clubs.size],
    category: class.category,
    meet: meet_names[meet % meet_names.size],
    date: meet_date(meet),
    bodyweight: Hundredths.units(limit * 100 - 5 * (1 + (person + meet * 3) % 30)),
    snatch: attempts(snatch, person + meet),
    clean_and_jerk: attempts(clean_and_jerk, person + meet * 2 + 1),
    birth_year: birth_year(class, lifter),
  }
}

// A new lifter first competes every five meets. The fifth, who sends the late claims, is as old as
// the third, so that those claims can cancel an age group's records too.
fn birth_year(class: WeightClass, lifter: Int) -> BirthYear {
  peer = if lifter == 4 { 2 } else { lifter }
  meet_date(peer * 5).year - first_ages[(Int(class) * 5 + peer) % first_ages.size]
}

fn attempts(best: Int, pattern: Int) -> Attempts {
  match pattern % 3 {
    0 => Attempts { first: good(best - 6), second: good(best - 3), third: good(best) }
    1 => Attempts { first: good(best - 4), second: good(best), third: missed(best + 2) }
    else => Attempts { first: good(best - 4), second: missed(best), third: good(best) }
  }
}

fn good(kilos: Int) -> Attempt { Attempt { kilos, outcome: :good } }
fn missed(kilos: Int) -> Attempt { Attempt { kilos, outcome: :missed } }
