// The steps from the lists of marks in book.stet to what its claims say about cards.
part of book

// Whether these are just the approved lifts that compete for a record.
spec fn are_marks(db: State, division: Division, lift: Lift, marks: [Mark]) -> Bool {
  (every mark in marks { mark_at(db, division, lift, mark.claim_id) == mark }) and every id: Text {
    if mark_at(db, division, lift, id) is some(mark) { marks.has(mark) }
  }
}

// What `is_history` says, but of marks.
pub spec fn are_holders(db: State, division: Division, lift: Lift, holders: [Mark]) -> Bool {
  are_records = every mark in holders {
    mark_at(db, division, lift, mark.claim_id) == mark
      and is_record(db, division, lift, mark.claim_id)
  }

  none_is_missing = every id: Text {
    if is_record(db, division, lift, id) {
      mark_at(db, division, lift, id) is some(mark) and holders.has(mark)
    }
  }

  none_is_passed_over = every id: Text {
    if mark_at(db, division, lift, id) is some(mark) {
      any step in holders { step.date <= mark.date and step.kilos >= mark.kilos }
    }
  }

  holders.strictly_sorted(history.rises) and are_records and none_is_missing and none_is_passed_over
}

pub proof fn steps_are_holders(db: State, division: Division, lift: Lift, marks: [Mark]) {
  require are_marks(db, division, lift, marks)
  claim are_holders(db, division, lift, history.steps(marks))
}

// Whether each step is the mark in the same place, with the names from its row of the book.
pub spec fn are_named(db: State, marks: [Mark], steps: [Step]) -> Bool {
  steps.size == marks.size and every at, mark in marks {
    db.approved().row(mark.claim_id) is some(lifted) and lifted.step(mark.kilos) == steps[at]
  }
}

// Whether each step is the mark in the same place, as its card has it.
spec fn are_shown(db: State, lift: Lift, marks: [Mark], steps: [Step]) -> Bool {
  steps.size == marks.size and every at, mark in marks {
    step_at(db, lift, mark.claim_id) == steps[at]
      and steps[at].date == mark.date
      and steps[at].kilos == mark.kilos
  }
}

// `other` is the book that the marks are about, which may lack one of `db`'s approvals.
pub proof fn names_are_the_cards(
  db: State,
  other: State,
  division: Division,
  lift: Lift,
  marks: [Mark],
  steps: [Step],
) {
  require db.is_valid(), are_named(db, marks, steps)
  require every mark in marks {
    mark_at(other, division, lift, mark.claim_id) == mark
      and approved_card(other, mark.claim_id) == approved_card(db, mark.claim_id)
  }

  claim are_shown(other, lift, marks, steps)
}

pub proof fn holders_make_history(
  db: State,
  division: Division,
  lift: Lift,
  holders: [Mark],
  steps: [Step],
) {
  require are_holders(db, division, lift, holders), are_shown(db, lift, holders, steps)
  claim is_history(db, division, lift, steps)
}
