// Proves that what a lifter or a visitor is sent depends only on what they may know. So a waiting,
// declined or withdrawn claim, a reason, a recall, a bodyweight or an attempt that isn't a record
// can't show in anyone else's reply. Nothing calls this. Add a lemma for each new query that reads
// claims and doesn't take `Staff`.
import calls { CallError }
import error
import server/backend { User }
import ../share/card { Card, Lift }
import ../share/groups { AgeGroup, Division }
import ./access
import ./account
import ./book
import ./claims { ClaimDetails }
import ./meaning { has_same_records, standing_at }
import ./records
import ./rows { sample_owner }
import ./state { State }

// Whether the two have the same records, and the sample is in both or in neither. A record shows
// just its weight, date, lifter, club and meet.
spec fn is_alike_in_public(one: State, other: State) -> Bool {
  one.is_valid()
    and other.is_valid()
    and has_claim_by(one, sample_owner) == has_claim_by(other, sample_owner)
    and every division: Division {
      every lift: Lift { has_same_records(one, other, division, lift) }
    }
}

spec fn has_claim_by(db: State, owner: Str) -> Bool {
  any id: Text { db.claims.row(id)?.owner == owner }
}

// Whether they also have the same names, and agree on one member's own claims and recalls.
spec fn is_alike_to(user: User, one: State, other: State) -> Bool {
  has_same_claims = every id: Text {
    if one.claims.row(id)?.owner == user.id or other.claims.row(id)?.owner == user.id {
      identical(one.claims.row(id), other.claims.row(id)) and has_same_recalls(one, other, id)
    }
  }

  user.role < 5
    and is_alike_in_public(one, other)
    and identical(one.names, other.names)
    and has_same_claims
}

spec fn has_same_recalls(one: State, other: State, id: Text) -> Bool {
  every group: AgeGroup {
    every lift: Lift {
      one.recalls().row((id, group.name, lift.name))?.is_returned
        == other.recalls().row((id, group.name, lift.name))?.is_returned
    }
  }
}

proof fn same_steps(one: State, other: State, division: Division, lift: Lift) {
  require is_alike_in_public(one, other)
  claim book.steps_of(one, division, lift) == book.steps_of(other, division, lift)

  meaning.same_records_same_history(
    one,
    other,
    division,
    lift,
    book.steps_of(one, division, lift),
    book.steps_of(other, division, lift),
  )
}

pub proof fn histories_tell_nothing(user: User?, one: State, other: State, division: Division) {
  require is_alike_in_public(one, other)
  claim records.histories(user, one, division.class, group: division.group)
    == records.histories(user, other, division.class, group: division.group)

  prove every lift: Lift {
    book.steps_of(one, division, lift) == book.steps_of(other, division, lift)
  } by {
    same_steps(one, other, division, lift)
  }
}

pub proof fn overview_tells_nothing(user: User?, one: State, other: State, group: AgeGroup) {
  require is_alike_in_public(one, other)
  claim records.overview(user, one, group: group) == records.overview(user, other, group: group)

  prove every division: Division {
    every lift: Lift {
      book.latest(one, division, lift) == book.latest(other, division, lift)
    }
  } by {
    same_steps(one, other, division, lift)
  }
}

// A refusal could give a secret away too.
type Reply = sent(ClaimDetails) | refused(CallError) | failed(error.Error)

fn details_reply(user: User, db: State, id: Text) -> Reply {
  :sent(claims.details(user, db, id) catch failure {
    return match failure {
      CallError(refusal) => :refused(refusal)
      error.Error(cause) => :failed(cause)
    }
  })
}

proof fn same_standings(one: State, other: State, id: Text, card: Card) {
  require is_alike_in_public(one, other)
  require has_same_recalls(one, other, id)

  claim claims.standings_at(one, card, id) == claims.standings_at(other, card, id)

  prove every division: Division {
    every lift: Lift {
      standing_at(one, division, lift, id) == standing_at(other, division, lift, id)
    }
  } by {
    prove has_same_records(one, other, division, lift)
  }
}

pub proof fn details_tell_nothing(user: User, one: State, other: State, id: Text) {
  require is_alike_to(user, one, other)
  claim identical(details_reply(user, one, id), details_reply(user, other, id))

  if one.claims.row(id)?.owner == user.id {
    prove every card: Card {
      claims.standings_at(one, card, id) == claims.standings_at(other, card, id)
    } by {
      same_standings(one, other, id, card)
    }
  }
}

pub proof fn own_list_tells_nothing(user: User, one: State, other: State) {
  require is_alike_to(user, one, other)
  claim claims.mine(user, one) == claims.mine(user, other)

  same_members_sorted(
    access.own_claims(one, user),
    access.own_claims(other, user),
    access.is_filed_before,
  )
  prove every filed in access.own_claims(one, user) {
    claims.standings_at(one, filed.saved.card, filed.id)
      == claims.standings_at(other, filed.saved.card, filed.id)
  } by {
    same_standings(one, other, filed.id, filed.saved.card)
  }

  claims.same_listing(
    one,
    other,
    access.own_claims(one, user),
    access.own_claims(other, user),
    claims.mine(user, one),
    claims.mine(user, other),
  )
}

pub proof fn names_tell_nothing(user: User, one: State, other: State) {
  require is_alike_to(user, one, other)
  claim account.me(user, one) == account.me(user, other)
  claim if one.names.has(user.id) { account.my_name(user, one) == account.my_name(user, other) }
}
