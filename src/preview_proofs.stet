// The steps from the two histories that `stake` compares to what an approval would really do.
part of previews

// Whether these hold the record in any book that's `db` without the claim.
spec fn hold_without(db: State, id: Text, division: Division, lift: Lift, holders: [Mark]) -> Bool {
  opaque
  every other: State {
    if is_without(other, db, id) { are_holders(other, division, lift, holders) }
  }
}

// The same for any book that's `db` with the claim.
spec fn hold_with(
  db: State,
  id: Text,
  saved: Claim,
  group: AgeGroup,
  lift: Lift,
  holders: [Mark],
) -> Bool {
  opaque
  every other: State {
    if is_with(other, db, id, saved) {
      are_holders(other, saved.card.division(group), lift, holders)
    }
  }
}

proof fn others_alone(db: State, id: Text, division: Division, lift: Lift, competing: [Mark]) {
  require every mark in competing {
    mark.claim_id != id and mark_at(db, division, lift, mark.claim_id) == mark
  }

  require every competitor: Text {
    if competitor != id and mark_at(db, division, lift, competitor) is some(mark) {
      competing.has(mark)
    }
  }

  claim hold_without(db, id, division, lift, history.steps(competing))

  prove every other: State {
    if is_without(other, db, id) { are_holders(other, division, lift, history.steps(competing)) }
  } by {
    prove every competitor: Text {
      mark_at(other, division, lift, competitor)
        == if competitor == id { none } else { mark_at(db, division, lift, competitor) }
    }

    book.steps_are_holders(other, division, lift, competing)
  }
}

proof fn others_and_claim(
  db: State,
  id: Text,
  saved: Claim,
  group: AgeGroup,
  lift: Lift,
  marks: [Mark],
) {
  spec division = saved.card.division(group)
  spec own = mark_of(id, saved.lifted(), lift)

  require saved.card.fits(group)
  require every mark in marks {
    mark == if mark.claim_id == id { own } else { mark_at(db, division, lift, mark.claim_id) }
  }

  require every competitor: Text {
    if competitor != id and mark_at(db, division, lift, competitor) is some(mark) {
      marks.has(mark)
    }
  }

  require if own is some(mark) { marks.has(mark) }

  claim hold_with(db, id, saved, group, lift, history.steps(marks))

  prove every other: State {
    if is_with(other, db, id, saved) { are_holders(other, division, lift, history.steps(marks)) }
  } by {
    prove every competitor: Text {
      mark_at(other, division, lift, competitor)
        == if competitor == id { own } else { mark_at(db, division, lift, competitor) }
    }

    book.steps_are_holders(other, division, lift, marks)
  }
}

proof fn comparing_foretells(
  db: State,
  without_it: State,
  with_it: State,
  division: Division,
  id: Text,
  without_claim: [Mark],
  with_claim: [Mark],
  displaced: [Mark],
  stake: Stake,
) {
  spec lift = stake.lift

  require db.is_valid(), is_without(without_it, db, id), is_alike_but_for(with_it, db, id)
  require are_holders(without_it, division, lift, without_claim)
  require are_holders(with_it, division, lift, with_claim)
  require displaced == without_claim.filter(mark => not with_claim.has(mark))
  require are_named(db, without_claim, stake.others), are_named(db, displaced, stake.displaced)
  require stake.sets_record == with_claim.any(mark => mark.claim_id == id)

  claim foretells(stake, division, without_it, with_it, id)

  book.names_are_the_cards(db, without_it, division, lift, without_claim, stake.others)
  book.holders_make_history(without_it, division, lift, without_claim, stake.others)
  book.names_are_the_cards(db, without_it, division, lift, displaced, stake.displaced)
  prove every other: Text {
    other == id
      or mark_at(with_it, division, lift, other) == mark_at(without_it, division, lift, other)
  }

  prove every mark in displaced {
    is_cancelled(without_it, with_it, division, lift, mark.claim_id)
  }

  prove every other: Text {
    if is_cancelled(without_it, with_it, division, lift, other) {
      mark_at(without_it, division, lift, other) is some(mark) and displaced.has(mark)
    }
  }

  prove displaced.strictly_sorted(history.rises)
  prove stake.displaced.strictly_sorted(climbs)
  prove stake.sets_record == is_record(with_it, division, lift, id)
}

// What `is_true_preview` says of one record.
spec fn is_true_stake(stake: Stake, db: State, id: Text, saved: Claim) -> Bool {
  opaque
  stake.date == saved.card.date
    and stake.kilos == saved.card.counts_for(stake.lift)
    and every without_it: State {
      every with_it: State {
        if is_without(without_it, db, id) and is_with(with_it, db, id, saved) {
          foretells(stake, saved.card.division(stake.group), without_it, with_it, id)
        }
      }
    }
}

proof fn stake_is_true(
  stake: Stake,
  db: State,
  id: Text,
  saved: Claim,
  without_claim: [Mark],
  with_claim: [Mark],
  displaced: [Mark],
) {
  spec division = saved.card.division(stake.group)

  require db.is_valid()
  require hold_without(db, id, division, stake.lift, without_claim)
  require hold_with(db, id, saved, stake.group, stake.lift, with_claim)
  require stake.date == saved.card.date, stake.kilos == saved.card.bests().kilos(stake.lift)
  require displaced == without_claim.filter(mark => not with_claim.has(mark))
  require are_named(db, without_claim, stake.others), are_named(db, displaced, stake.displaced)
  require stake.sets_record == with_claim.any(mark => mark.claim_id == id)

  claim is_true_stake(stake, db, id, saved)

  unfold hold_without(db, id, division, stake.lift, without_claim)
  unfold hold_with(db, id, saved, stake.group, stake.lift, with_claim)
  prove every without_it: State {
    every with_it: State {
      if is_without(without_it, db, id) and is_with(with_it, db, id, saved) {
        foretells(stake, division, without_it, with_it, id)
      }
    }
  } by {
    comparing_foretells(
      db, without_it, with_it, division, id, without_claim, with_claim, displaced, stake,
    )
  }
}

proof fn stakes_make_preview(stakes: [Stake], db: State, id: Text, saved: Claim) {
  require stakes.map(it => (it.group, it.lift)) == saved.card.records()
  require every stake in stakes { is_true_stake(stake, db, id, saved) }
  claim is_true_preview(stakes, db, id, saved)

  prove every without_it: State {
    every with_it: State {
      if is_without(without_it, db, id) and is_with(with_it, db, id, saved) {
        is_foretold(stakes, saved.card, without_it, with_it, id)
      }
    }
  } by {
    prove every stake in stakes {
      stake.date == saved.card.date
        and stake.kilos == saved.card.counts_for(stake.lift)
        and foretells(stake, saved.card.division(stake.group), without_it, with_it, id)
    } by {
      unfold is_true_stake(stake, db, id, saved)
    }

    prove every division: Division {
      every lift: Lift {
        if not saved.card.is_in(division) {
          meaning.has_same_records(without_it, with_it, division, lift)
        }
      }
    } by {
      outcomes.other_divisions_stay(db, without_it, with_it, id, saved, division, lift)
    }

    unfold is_foretold(stakes, saved.card, without_it, with_it, id)
  }
}
