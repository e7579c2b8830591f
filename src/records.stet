// The records, which anyone may read.
import server/backend { User }
import ../share/classes { WeightClass }
import ../share/steps { History }
import ./book
import ./state { State }

export query histories(_user: User?, db: State, class: WeightClass) -> List<History> by anyone {
  book.histories(db, class)
}
