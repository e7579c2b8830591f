// The certificates that the secretary has to get back.
import calls
import fields
import server/backend { Staff }
import ../share/card { Lift }
import ../share/classes { WeightClass }
import ../share/groups { AgeGroup }
import ../share/steps { Step }
import ./access
import ./account
import ./book { Holders }
import ./rows { Recall }
import ./state { State }

pub type Cause = beaten(Step) | approval_withdrawn

pub data RecalledCertificate {
  claim_id: Text,
  class: WeightClass,
  group: AgeGroup,
  lift: Lift,
  step: Step,
  claimant: Text,
  cause: Cause,
  since: Moment,
  is_returned: Bool,
}

pub RecalledCertificate is fields.Fields

// The newest come first.
export query list(secretary: Staff, db: State) -> List<RecalledCertificate> {
  oldest_first = db.recalls().all().values().sorted_by(recall => recall.since)
  held = Holders(db)
  oldest_first.reversed().map(recall => describe(db, held, secretary, recall))
}

// The cause is worked out now and not saved, since the lift that first cancelled a record may have
// been withdrawn while another still beats it.
fn describe(db: State, held: Holders, secretary: Staff, recall: Recall) -> RecalledCertificate {
  Recall { claim_id, group, lift, since, is_returned } = recall
  filed = access.for_secretary(db, secretary, claim_id)
  lifted = filed.saved.lifted()
  kilos = lifted.bests.kilos(lift) else panic("only a good lift gets a certificate")
  standing = book.record_on(db, held, lifted.division(group), lift, lifted.date)

  RecalledCertificate {
    claim_id,
    class: lifted.class,
    group,
    lift,
    step: lifted.step(kilos),
    claimant: account.name_of(db, filed.owner),
    cause: if filed.saved.status is :approved and standing is some(step) {
      :beaten(step)
    } else {
      :approval_withdrawn
    },
    since,
    is_returned,
  }
}

// `since` tells this recall from a later one of a certificate that was issued again meanwhile.
export mutation set_returned(
  _: Staff,
  edit db: State,
  claim_id: Text,
  group: AgeGroup,
  lift: Lift,
  since: Moment,
  is_returned: Bool,
) {
  spec key = (claim_id, group.name, lift.name)
  claim if succeeds {
    db.recalls().differs_only_at((old db).recalls(), key)
      and (old db).recalls().row(key) is some(was)
      and db.recalls().row(key) == Recall { ..was, is_returned }
  }

  recall = db.recalls().get((claim_id, group.name, lift.name))
    else fail calls.not_found("That record has been restored, so its certificate is valid again.")
  if recall.since != since {
    fail calls.invalid("That certificate has been issued and recalled again since you looked.")
  }

  db.recalls().put((claim_id, group.name, lift.name), Recall { ..recall, is_returned })
}
