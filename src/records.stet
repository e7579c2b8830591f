// The records, which anyone may read.
import fields
import server/backend { User }
import ../share/classes { WeightClass }
import ../share/steps { History, Step }
import ./book
import ./sample
import ./state { State }

// Today's records in one class. A vacant one is none.
pub data ClassRecords { class: WeightClass, snatch: Step?, clean_and_jerk: Step?, total: Step? }

pub ClassRecords is fields.Fields

pub data Overview { classes: List<ClassRecords>, has_sample: Bool }

export query overview(_user: User?, db: State) -> Overview by anyone {
  classes = WeightClass.all.map(class => ClassRecords {
    class,
    snatch: book.steps_of(db, class, :snatch).last(),
    clean_and_jerk: book.steps_of(db, class, :clean_and_jerk).last(),
    total: book.steps_of(db, class, :total).last(),
  })

  Overview { classes, has_sample: sample.is_loaded(db) }
}

export query histories(_user: User?, db: State, class: WeightClass) -> List<History> by anyone {
  book.histories(db, class)
}
