// The records, which anyone may read.
import fields
import server/backend { User }
import ../share/classes { WeightClass }
import ../share/steps { History, Step }
import ./book
import ./meaning { is_latest, is_record_book }
import ./sample
import ./state { State }

// Today's records in one class. A vacant one is none.
pub data ClassRecords { class: WeightClass, snatch: Step?, clean_and_jerk: Step?, total: Step? }

pub ClassRecords is fields.Fields

pub data Overview { classes: List<ClassRecords>, has_sample: Bool }

export query overview(_user: User?, db: State) -> Overview by anyone {
  claim succeeds and result.classes.map(it => it.class) == WeightClass.all
  claim if succeeds and db.is_valid() {
    every row in result.classes {
      is_latest(db, row.class, :snatch, row.snatch)
        and is_latest(db, row.class, :clean_and_jerk, row.clean_and_jerk)
        and is_latest(db, row.class, :total, row.total)
    }
  }

  classes = WeightClass.all.map(class => ClassRecords {
    class,
    snatch: book.latest(db, class, :snatch),
    clean_and_jerk: book.latest(db, class, :clean_and_jerk),
    total: book.latest(db, class, :total),
  })

  Overview { classes, has_sample: sample.is_loaded(db) }
}

export query histories(_user: User?, db: State, class: WeightClass) -> List<History> by anyone {
  claim succeeds
  claim if succeeds and db.is_valid() { is_record_book(db, class, result) }

  book.histories(db, class)
}
