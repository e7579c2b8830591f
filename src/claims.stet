// What a lifter or a coach does with their claims.
import calls { Edit, Seen }
import codec
import fields
import time
import server/backend { After, Tx, User }
import server/private_rows { Private }
import ../share/card { Card, Lift }
import ../share/groups { AgeGroup, Division }
import ../share/status { Standing, Status }
import ./access { Filed }
import ./account
import ./book { Holders }
import ./certificates
import ./meaning { is_record }
import ./names
import ./rows { Claim, sample_owner }
import ./rules
import ./state { State }

pub data OwnClaim { id: Text, card: Card, status: Status }
pub data LiftStanding { group: AgeGroup, lift: Lift, standing: Standing }

// A decision, with the secretary's name.
pub data SignedDecision { status: Status, by: Text, at: Moment, reason: Text }

pub data ClaimDetails {
  own: OwnClaim,
  claimant: Text,
  sent_at: Moment,
  decisions: List<SignedDecision>,
  standings: List<LiftStanding>,
  may_change: Bool,
}

fn shown(filed: Filed) -> OwnClaim {
  OwnClaim { id: filed.id, card: filed.saved.card, status: filed.saved.status }
}

pub spec fn standings_at(db: State, card: Card, id: Text) -> [LiftStanding] {
  card.records().map(((group, lift)) => LiftStanding {
    group,
    lift,
    standing: meaning.standing_at(db, Division { class: card.weight_class(), group }, lift, id),
  })
}

fn standings(db: State, held: Holders, filed: Filed) -> List<LiftStanding> {
  proved require if db.is_valid() { held.are_of(db) }
  claim if db.is_valid() { result == standings_at(db, filed.saved.card, filed.id) }

  card = filed.saved.card
  card.records().map(((group, lift)) => LiftStanding {
    group,
    lift,
    standing: certificates.standing(db, held, filed.id, card.division(group), lift),
  })
}

export query details(user: User, db: State, id: Text) -> ClaimDetails {
  // Nobody is given a certificate to print for a lift that isn't a record.
  claim if succeeds and db.is_valid() {
    every it in result.standings {
      if it.standing.has_certificate {
        is_record(
          db,
          Division { class: result.own.card.weight_class(), group: it.group },
          it.lift,
          id,
        )
      }
    }
  }

  filed = access.to_see(db, user, id)
  ClaimDetails {
    own: shown(filed),
    claimant: account.name_of(db, filed.owner),
    sent_at: filed.saved.sent_at,
    decisions: filed.saved.decisions.map(it => SignedDecision {
      status: it.status,
      by: account.name_of(db, it.by),
      at: it.at,
      reason: it.reason,
    }),
    standings: standings(db, Holders(db), filed),
    may_change: access.change_refusal(user, filed) is none,
  }
}

pub data ListedClaim {
  id: Text,
  lifter: Text,
  class: Text,
  meet: Text,
  date: time.Date,
  status: Status,
  standings: List<LiftStanding>,
}

pub ListedClaim is fields.Fields

export query mine(user: User, db: State) -> List<ListedClaim> {
  claim succeeds
  claim if succeeds and db.is_valid() {
    is_listing(db, latest_first(access.own_claims(db, user)), result)
  }

  held = Holders(db)
  latest_first(access.own_claims(db, user)).map(filed => listed(filed, standings(db, held, filed)))
}

spec fn is_listing(db: State, own: [Filed], rows: [ListedClaim]) -> Bool {
  rows.size == own.size and every at, filed in own {
    rows[at] == listed(filed, standings_at(db, filed.saved.card, filed.id))
  }
}

pub proof fn same_listing(
  one: State,
  other: State,
  own: [Filed],
  other_own: [Filed],
  rows: [ListedClaim],
  other_rows: [ListedClaim],
) {
  require own == other_own
  require is_listing(one, latest_first(own), rows),
    is_listing(other, latest_first(other_own), other_rows)
  require every filed in own {
    standings_at(one, filed.saved.card, filed.id) == standings_at(other, filed.saved.card, filed.id)
  }

  claim rows == other_rows
}

fn latest_first(own: [Filed]) -> List<Filed> {
  claim every filed in result { own.has(filed) }
  claim every filed in own { result.has(filed) }

  own.sorted_by(filed => filed.saved.sent_at).reversed()
}

fn listed(filed: Filed, standings: [LiftStanding]) -> ListedClaim {
  claim result.id == filed.id and result.standings == standings

  ListedClaim {
    id: filed.id,
    lifter: filed.saved.card.lifter,
    class: filed.saved.card.weight_class().label(),
    meet: filed.saved.card.meet,
    date: filed.saved.card.date,
    status: filed.saved.status,
    standings,
  }
}

// Returns the new claim's id. That's random, since one from `tx.new_id` would let a claimant count
// other people's undecided claims.
export mutation send(_user: User, card: Card) -> After<NewClaim, Text> {
  After(NewClaim { id: codec.hex(Random.bytes(12)), card })
}

data NewClaim { id: Text, card: Card }

NewClaim is backend.Change {
  fn save(self, user: User, edit db: State, edit tx: Tx) -> Text {
    if db.claims.has(@id) { panic("a random id isn't taken") }
    save_waiting(edit db, user, @id, Claim { card: @card, sent_at: tx.now }, none, tx.now)
    @id
  }
}

// A declined claim goes back to the secretary, even if its card is the same.
export mutation correct(
  user: User,
  edit db: State,
  edit tx: Tx,
  id: Text,
  change: Edit<Card>,
) -> Card {
  // The proofs of `State.rules` and `State.invariants` go by these claims.
  claim if succeeds {
    db.claims.differs_only_at((old db).claims, id)
      and identical(db.approved(), (old db).approved())
      and db.agrees_at(id)
  }

  claim if succeeds {
    (old db).claims.row(id)?.owner == user.id
      and db.claims.row(id)?.owner == user.id
      and rules.is_claimants_change((old db).claim_at(id), db.claim_at(id), tx.now)
  }

  saved = access.to_change(db, user, id).saved
  card = change.over(saved.card)
  sent_at = if card == saved.card { saved.sent_at } else { tx.now }
  corrected = Claim { card, sent_at, decisions: saved.decisions }
  prove identical(db.claim_at(id), some(saved))
  save_waiting(edit db, user, id, corrected, saved.card, tx.now)
  prove identical(db.claim_at(id), some(corrected))
  prove rules.is_claimants_change(saved, corrected, tx.now)
  card
}

export mutation take_back(user: User, edit db: State, seen: Seen<OwnClaim>) {
  filed = access.to_change(db, user, seen.value.id)
  seen.check_unchanged(shown(filed))
  if db.approved().has(filed.id) { panic("only an approved claim is in the book") }
  db.claims.remove(filed.id)
}

fn save_waiting(edit db: State, user: User, id: Str, waiting: Claim, earlier: Card?, now: Moment) {
  require not db.approved().has(id)

  if user.id == sample_owner { panic("no account has the sample's id") }
  check_card(waiting.card, earlier, now)
  db.claims.put(id, Private(user.id, waiting))
}

fn check_card(card: Card, earlier: Card?, now: Moment) {
  if names.unacceptable_field(card, earlier) is some(field) { fail names.refusal(field) }
  if not card.has_happened(now) {
    fail calls.invalid("That day hasn't come yet.", field: "date")
  }

  if not card.has_possible_age() {
    fail calls.invalid(
      "The lifter has to be 10 to 100 in the year of the lifts.",
      field: "birth_year",
    )
  }

  if card.snatch.best() is none and card.clean_and_jerk.best() is none {
    fail calls.invalid("All six attempts are marked as missed, so there's nothing to claim.")
  }
}
