// The secretary's lists of claims.
import fields
import format { Flat }
import time
import server/backend { Staff }
import ../share/groups { Division }
import ../share/status { Status }
import ../share/steps { DivisionHistories }
import ../share/waiting { Waiting }
import ./access { Filed }
import ./book { Holders }
import ./desk
import ./previews { Effect }
import ./sample
import ./state { State }
import ./warnings { WarningIndex }

// How much is waiting for her.
pub data Workload { claims: Int, recalls: Int }

export query workload(secretary: Staff, db: State) -> Workload {
  Workload {
    claims: access.all_claims(db, secretary).count(it => it.saved.status is :waiting),
    recalls: db.recalls().all().values().count(it => not it.is_returned),
  }
}

// `sets` and `displaces` count records.
pub data TrayRow {
  id: Text,
  lifter: Text,
  class: Text,
  meet: Text,
  date: time.Date,
  sets: Int,
  displaces: Int,
  waiting: Waiting?,
}

pub TrayRow is fields.Fields

pub type SampleState = loadable | loaded | unavailable

// The claims that have one status. `counts` has a number for each of `Status.all`. `histories` are
// those that the waiting rows compete in. They're sent once, since with each row they'd be huge.
pub data Tray {
  status: Status,
  rows: List<TrayRow>,
  histories: List<DivisionHistories>,
  counts: List<Int>,
  sample: SampleState,
}

export query tray(secretary: Staff, db: State, status: Status) -> Tray {
  everything = access.all_claims(db, secretary)
  held = Holders(db)
  listed = everything.filter(it => it.saved.status == status)
  rows = if status is :waiting {
    index = WarningIndex(everything)
    listed.map(it => waiting_row(db, held, index, it))
  } else {
    listed.map(it => row_for(it, previews.effect(db, held, it.id, it.saved)))
  }

  Tray {
    status,
    histories: contested(db, held, rows),
    rows,
    counts: Status.all.map(each_status => everything.count(it => it.saved.status == each_status)),
    sample: if sample.is_loaded(db) {
      :loaded
    } else if sample.may_load(db) {
      :loadable
    } else {
      :unavailable
    },
  }
}

fn row_for(filed: Filed, effect: Effect, take waiting: Waiting? = none) -> TrayRow {
  card = filed.saved.card
  TrayRow {
    id: filed.id,
    lifter: card.lifter,
    class: card.weight_class().label(),
    meet: card.meet,
    date: card.date,
    sets: effect.sets.size,
    displaces: effect.displaces,
    waiting,
  }
}

fn waiting_row(db: State, held: Holders, index: WarningIndex, filed: Filed) -> TrayRow {
  effect = previews.effect(db, held, filed.id, filed.saved)
  waiting = Waiting {
    card: filed.saved.card,
    bests: filed.saved.card.bests(),
    warnings: Flat(index.warnings(filed, effect.sets)),
    version: desk.version_of(db, filed.saved),
    would_set: effect.sets,
    is_held_up_by_sample: sample.holds_up(db, filed.owner),
  }

  row_for(filed, effect, waiting: waiting)
}

fn contested(db: State, held: Holders, rows: [TrayRow]) -> List<DivisionHistories> {
  var seen = Set<Division>(), found = List<DivisionHistories>()
  for row in rows {
    card = row.waiting?.card else continue
    for division in card.divisions() {
      if seen.add(division) {
        found.push(DivisionHistories { division, histories: held.histories(db, division) })
      }
    }
  }

  found
}
