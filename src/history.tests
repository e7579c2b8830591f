import random

fn mark(day: Int, kilos: Size, sent: Int = 0, claim_id: Str = "a") -> Mark {
  Mark {
    date: time.Date.from_day_number(day),
    kilos,
    sent_at: Moment.epoch() + 1s * sent,
    claim_id,
  }
}

test "with no lifts there's no history" { expect steps([]).is_empty() }

test "an old, heavy lift cancels the later records that aren't heavier" {
  later = [mark(10, 80), mark(20, 83), mark(30, 85), mark(40, 86)]
  expect steps(later) == later
  expect steps(later + [mark(15, 85)]) == [mark(10, 80), mark(15, 85), mark(40, 86)]
}

test "equalling a record doesn't break it, even if that claim was sent first" {
  expect steps([mark(20, 80, sent: 1), mark(10, 80, sent: 2)]) == [mark(10, 80, sent: 2)]
}

test "a day's heaviest lift is its only step, and a tie goes to the claim that was sent first" {
  expect steps([mark(10, 80, sent: 1), mark(10, 82, sent: 2)]) == [mark(10, 82, sent: 2)]
  first_sent = mark(10, 80, sent: 1, claim_id: "z")
  expect steps([mark(10, 80, sent: 2), first_sent]) == [first_sent]
}

// There are few days and weights to draw from, so that ties are common.
type Few = Int where 0 <= it <= 5

test "it matches a secretary who goes through the calendar" (lifts: List<(Few, Few)>, seed: u64) {
  var marks = List<Mark>()
  for sent, (day, kilos) in lifts { marks.push(mark(day, kilos, sent: sent)) }

  var expected = List<Mark>(), record = -1
  for day in 0..=5 {
    that_day = marks.filter(it => it.date.day_number() == day)
    best = that_day.map(it => it.kilos).max() else continue
    if best > record {
      expected.push(that_day.filter(it => it.kilos == best)[0])
      record = best
    }
  }

  var rng = random.new(seed)
  rng.shuffle(edit marks)
  expect steps(marks) == expected
}
