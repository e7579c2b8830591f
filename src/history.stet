// A record's history. It's never saved, but worked out from the approved lifts each time, so it
// can't depend on how they came to be approved.
import time

// One approved lift, or total, that competes for a record.
pub data Mark { date: time.Date, kilos: Size, sent_at: Moment, claim_id: Text }

// Whether `other` keeps `mark` from being a record.
pub spec fn beats(other: Mark, mark: Mark) -> Bool {
  if other.date != mark.date {
    other.date < mark.date and other.kilos >= mark.kilos
  } else if other.kilos != mark.kilos {
    other.kilos > mark.kilos
  } else {
    (other.sent_at, other.claim_id) < (mark.sent_at, mark.claim_id)
  }
}

// For code that compares two marks by themselves.
pub fn Mark.keeps_out(self, other: Mark) -> Bool {
  claim result == beats(self, other)

  @date <= other.date and @kilos >= other.kilos and @place() < other.place()
}

// Marks go by day, with each day's best first.
fn Mark.place(self) -> (time.Date, Int, Moment, Str) { (@date, -@kilos, @sent_at, @claim_id) }

spec fn is_unbeaten(mark: Mark, marks: [Mark]) -> Bool {
  every other in marks { not beats(other, mark) }
}

pub spec fn rises(earlier: Mark, later: Mark) -> Bool {
  earlier.date < later.date and earlier.kilos < later.kilos
}

// Returns the marks that set the record, oldest first.
pub fn steps(marks: [Mark]) -> List<Mark> {
  // Every step is heavier than those before it, and on a later day.
  claim result.strictly_sorted(rises)

  // The steps are just the marks that nothing beats.
  claim every step in result { marks.has(step) and is_unbeaten(step, marks) }
  claim every mark in marks {
    if is_unbeaten(mark, marks) { result.has(mark) }
  }

  // No lifter is passed over: by the day of each lift, the record is at least that heavy.
  claim every mark in marks {
    any step in result { step.date <= mark.date and step.kilos >= mark.kilos }
  }

  heavier_each_time(in_order(marks))
}

fn in_order(marks: [Mark]) -> List<Mark> {
  claim every mark in marks { result.has(mark) }
  claim every mark in result { marks.has(mark) }
  claim is_in_order(result)

  marks.sorted_by(it => it.place())
}

spec fn is_in_order(marks: [Mark]) -> Bool {
  every j in 0..marks.size {
    every i in 0..j {
      marks[i].date <= marks[j].date and not beats(marks[j], marks[i])
    }
  }
}

fn heavier_each_time(marks: [Mark]) -> List<Mark> {
  proved require is_in_order(marks)
  claim result.strictly_sorted(rises)
  claim every step in result { marks.has(step) and is_unbeaten(step, marks) }
  claim every mark in marks {
    any step in result { step == mark or beats(step, mark) }
  }

  var found = List<Mark>()
  for at, mark in marks {
    invariant found.strictly_sorted(rises)
    invariant every step in found { marks[..at].has(step) and is_unbeaten(step, marks) }
    invariant every done in marks[..at] {
      any step in found { step == done or beats(step, done) }
    }

    if found.last() is some(standing) and standing.kilos >= mark.kilos { continue }
    found.push(mark)
  }

  found
}
