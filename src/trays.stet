// The secretary's lists of claims.
import fields
import time
import server/backend { Staff }
import ../share/card { Bests, Card, Lift }
import ../share/groups { AgeGroup, Division }
import ../share/status { Status }
import ../share/steps { DivisionHistories }
import ./access { Filed }
import ./book { Holders }
import ./desk { Version }
import ./previews
import ./sample
import ./state { State }
import ./warnings { Lifters, Rivals }

// How much is waiting for her.
pub data Workload { claims: Int, recalls: Int }

export query workload(secretary: Staff, db: State) -> Workload {
  Workload {
    claims: access.all_claims(db, secretary).count(it => it.saved.status is :waiting),
    recalls: db.recalls().all().values().count(it => not it.is_returned),
  }
}

// What she needs to check a claim and approve it from the list. `bests` are the card's, for the
// list to sort by.
pub data Waiting {
  card: Card,
  bests: Bests,
  has_duplicate: Bool,
  has_other_year: Bool,
  has_rival: Bool,
  version: Version,
  would_set: List<(AgeGroup, Lift)>,
  is_held_up_by_sample: Bool,
}

// `sets` and `displaces` count records.
pub data TrayRow {
  id: Text,
  lifter: Text,
  class: Text,
  meet: Text,
  date: time.Date,
  sets: Int,
  displaces: Int,
  waiting: Waiting?,
}

pub TrayRow is fields.Fields

pub type SampleState = loadable | loaded | unavailable

// The claims that have one status. `counts` has a number for each of `Status.all`. `histories` are
// those that the waiting rows compete in. They're sent once, since with each row they'd be huge.
pub data Tray {
  status: Status,
  rows: List<TrayRow>,
  histories: List<DivisionHistories>,
  counts: List<Int>,
  sample: SampleState,
}

export query tray(secretary: Staff, db: State, status: Status) -> Tray {
  everything = access.all_claims(db, secretary)
  held = Holders(db)
  listed = everything.filter(it => it.saved.status == status)
  rivals = Rivals.among(if status is :waiting { listed[..] } else { [] })
  var lifters = Lifters()
  if status is :waiting {
    for filed in everything { lifters.add(filed.saved.card) }
  }

  rows = listed.map(it => tray_row(db, held, lifters, rivals, it))
  Tray {
    status,
    histories: contested(db, held, rows),
    rows,
    counts: Status.all.map(each_status => everything.count(it => it.saved.status == each_status)),
    sample: if sample.is_loaded(db) {
      :loaded
    } else if sample.may_load(db) {
      :loadable
    } else {
      :unavailable
    },
  }
}

fn tray_row(db: State, held: Holders, lifters: Lifters, rivals: Rivals, filed: Filed) -> TrayRow {
  card = filed.saved.card
  effect = previews.effect(db, held, filed.id, filed.saved)
  TrayRow {
    id: filed.id,
    lifter: card.lifter,
    class: card.weight_class().label(),
    meet: card.meet,
    date: card.date,
    sets: effect.sets.size,
    displaces: effect.displaces,
    waiting: if filed.saved.status is :waiting {
      waiting(db, lifters, rivals, filed, effect.sets)
    } else {
      none
    },
  }
}

fn waiting(
  db: State,
  lifters: Lifters,
  rivals: Rivals,
  filed: Filed,
  would_set: [(AgeGroup, Lift)],
) -> Waiting {
  card = filed.saved.card
  Waiting {
    card,
    bests: card.bests(),
    has_duplicate: lifters.has_duplicate(card),
    has_other_year: lifters.has_other_year(card),
    has_rival: rivals.would_beat(filed.id, would_set),
    version: desk.version_of(db, filed.saved),
    would_set,
    is_held_up_by_sample: sample.holds_up(db, filed.owner),
  }
}

fn contested(db: State, held: Holders, rows: [TrayRow]) -> List<DivisionHistories> {
  var seen = Set<Division>(), found = List<DivisionHistories>()
  for row in rows {
    card = row.waiting?.card else continue
    for division in card.divisions() {
      if seen.add(division) {
        found.push(DivisionHistories { division, histories: held.histories(db, division) })
      }
    }
  }

  found
}
