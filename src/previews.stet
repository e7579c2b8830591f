// What approving a claim, or withdrawing its approval, would do to the records.
part preview_proofs

import ../share/card { Lift }
import ../share/groups { AgeGroup, Division }
import ../share/steps { Stake }
import ./book { Holders, are_holders, are_named, mark_of, steps_for }
import ./history { Mark }
import ./meaning { climbs, is_record, mark_at }
import ./outcomes {
  foretells, is_alike_but_for, is_cancelled, is_foretold, is_true_preview, is_with, is_without,
}
import ./rows { Claim }
import ./state { State }

// Compares each history with the claim and without it. So if the claim is approved this says what
// withdrawing would undo, and otherwise what approving would do.
pub fn stakes(db: State, id: Str, saved: Claim) -> List<Stake> {
  claim if db.is_valid() { is_true_preview(result, db, id, saved) } by {
    stakes_make_preview(result, db, id, saved)
  }

  saved.card.records().map(((group, lift)) => stake(db, id, saved, group, lift))
}

fn stake(db: State, id: Str, saved: Claim, group: AgeGroup, lift: Lift) -> Stake {
  proved require saved.card.fits(group)
  claim result.group == group and result.lift == lift
  claim if db.is_valid() { is_true_stake(result, db, id, saved) }

  lifted = saved.lifted()
  division = lifted.division(group)
  var competing = book.marks(db, division, lift).filter(mark => mark.claim_id != id)
  without_claim = history.steps(competing)
  proof if db.is_valid() { others_alone(db, id, division, lift, competing) }

  if mark_of(id, lifted, lift) is some(own) { competing.push(own) }
  with_claim = history.steps(competing)
  proof if db.is_valid() { others_and_claim(db, id, saved, group, lift, competing) }

  displaced = without_claim.filter(mark => not with_claim.has(mark))
  found = Stake {
    group,
    lift,
    date: lifted.date,
    kilos: lifted.bests.kilos(lift),
    others: steps_for(db, without_claim),
    sets_record: with_claim.any(mark => mark.claim_id == id),
    displaced: steps_for(db, displaced),
  }

  proof if db.is_valid() {
    stake_is_true(found, db, id, saved, without_claim, with_claim, displaced)
  }

  found
}

// Which records a claim sets, and how many it displaces, as its `stakes` would say.
pub data Effect { sets: List<(AgeGroup, Lift)> = [], displaces: Int = 0 }

pub fn effect(db: State, held: Holders, id: Str, saved: Claim) -> Effect {
  lifted = saved.lifted()
  var found = Effect {}
  for (group, lift) in saved.card.records() {
    own = mark_of(id, lifted, lift) else continue
    steps = held.of(lifted.division(group), lift)
    if steps.any(it => it.keeps_out(own)) { continue }
    found.sets.push((group, lift))

    // Only a record's holder can be hiding other lifts, so only those few need the whole division.
    found.displaces += if steps.has(own) {
      stake(db, id, saved, group, lift).displaced.size
    } else {
      steps.count(it => own.keeps_out(it))
    }
  }

  found
}
