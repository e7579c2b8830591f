// The records, which anyone may read.
import fields
import server/backend { User }
import ../share/card { Lift }
import ../share/classes { WeightClass }
import ../share/groups { AgeGroup, Division }
import ../share/steps { History, Step }
import ./book
import ./meaning { is_latest, is_record_book }
import ./sample
import ./state { State }

// Today's records in one class. A vacant one is none.
pub data ClassRecords { class: WeightClass, snatch: Step?, clean_and_jerk: Step?, total: Step? }

pub ClassRecords is fields.Fields

pub data Overview { classes: List<ClassRecords>, has_sample: Bool }

export query overview(_user: User?, db: State, group: AgeGroup = :open) -> Overview by anyone {
  claim succeeds and result.classes.map(it => it.class) == WeightClass.all
  claim if succeeds and db.is_valid() {
    every row in result.classes {
      is_latest(db, Division { class: row.class, group }, :snatch, row.snatch)
        and is_latest(db, Division { class: row.class, group }, :clean_and_jerk, row.clean_and_jerk)
        and is_latest(db, Division { class: row.class, group }, :total, row.total)
    }
  }

  classes = WeightClass.all.map(class => ClassRecords {
    class,
    snatch: book.latest(db, Division { class, group }, :snatch),
    clean_and_jerk: book.latest(db, Division { class, group }, :clean_and_jerk),
    total: book.latest(db, Division { class, group }, :total),
  })

  Overview { classes, has_sample: sample.is_loaded(db) }
}

export query histories(
  _user: User?,
  db: State,
  class: WeightClass,
  group: AgeGroup = :open,
) -> List<History> by anyone {
  claim succeeds
  claim if succeeds and db.is_valid() { is_record_book(db, Division { class, group }, result) }

  book.histories(db, Division { class, group })
}

// Two books in which the same cards are approved have the same histories, however each came to be.
// So the order of approval can't matter, and approving and then withdrawing leaves no trace.
pub proof fn order_makes_no_difference(
  user: User?,
  one: State,
  other: State,
  class: WeightClass,
  group: AgeGroup,
) {
  require one.is_valid(), other.is_valid()
  require every id: Text {
    meaning.approved_card(one, id) == meaning.approved_card(other, id)
  }

  claim histories(user, one, class, group: group) == histories(user, other, class, group: group)

  spec division = Division { class, group }
  prove every lift: Lift {
    book.steps_of(one, division, lift) == book.steps_of(other, division, lift)
  } by {
    meaning.same_cards_same_records(one, other, division, lift)
    meaning.same_records_same_history(
      one,
      other,
      division,
      lift,
      book.steps_of(one, division, lift),
      book.steps_of(other, division, lift),
    )
  }
}

// Two books whose approved cards differ only in their years of birth have the same Open histories.
pub proof fn years_make_no_difference_to_open(
  user: User?,
  one: State,
  other: State,
  class: WeightClass,
) {
  require one.is_valid(), other.is_valid()
  require every id: Text {
    meaning.approved_without_year(one, id) == meaning.approved_without_year(other, id)
  }

  claim histories(user, one, class) == histories(user, other, class)

  spec open = Division { class, group: :open }
  prove every lift: Lift {
    book.steps_of(one, open, lift) == book.steps_of(other, open, lift)
  } by {
    meaning.open_ignores_years(one, other, class, lift)
    meaning.same_records_same_history(
      one,
      other,
      open,
      lift,
      book.steps_of(one, open, lift),
      book.steps_of(other, open, lift),
    )
  }
}
