// The rows that the server saves.
import time
import server/private_rows { Private }
import server/store
import ../share/card { Bests, Card, Lift }
import ../share/classes { WeightClass }
import ../share/groups { AgeGroup, Division }
import ../share/status { Status }
import ../share/steps { Step }

// `by` is the secretary's user id. An approval has no reason.
pub data Decision { status: Status, by: Text, at: Moment, reason: Text }

// A certificate that the secretary has to get back, since its lift is no longer a record.
pub data Recall {
  claim_id: Text,
  group: AgeGroup = :open,
  lift: Lift,
  since: Moment,
  is_returned: Bool = false,
}

// The claim's id, and the names of the group and the lift.
pub type RecallKey = (Text, Text, Text)

// The names of a division's class and group.
pub type DivisionKey = (Text, Text)

pub fn key_of(division: Division) -> DivisionKey { (division.class.name, division.group.name) }

pub data Claim {
  card: Card,
  sent_at: Moment,  // When the card was last sent or corrected.
  status: Status = :waiting,
  decisions: List<Decision> = [],  // Oldest first.
}

pub fn Claim.with_decision(self, decision: Decision) -> Claim {
  claim result.status == decision.status and result.card == @card and result.sent_at == @sent_at
  claim result.decisions.last() == decision
  claim result.decisions[..result.decisions.size - 1] == @decisions

  Claim { ..self, status: decision.status, decisions: @decisions + [decision] }
}

// The owner of the sample's claims. No account has this id.
pub const sample_owner = "the sample"

pub data ClaimIndexes { owner: store.Index<Text> }

pub ClaimIndexes is store.Indexes<Text, Private<Claim>> {
  fn add_keys(edit self, _id: Text, stored: Private<Claim>) { @owner.add(stored.owner) }
}

// The part of a claim that the record book is made from. It has no bodyweight or year of birth.
pub data Lifted {
  class: WeightClass,
  lifter: Text,
  club: Text,
  meet: Text,
  date: time.Date,
  bests: Bests,
  sent_at: Moment,
  groups: List<AgeGroup> = [:open],
}

pub fn Claim.lifted(self) -> Lifted {
  Lifted {
    class: @card.weight_class(),
    lifter: @card.lifter,
    club: @card.club,
    meet: @card.meet,
    date: @card.date,
    bests: @card.bests(),
    sent_at: @sent_at,
    groups: @card.groups(),
  }
}

pub fn Lifted.division(self, group: AgeGroup) -> Division { Division { class: @class, group } }

pub fn Lifted.is_in(self, division: Division) -> Bool {
  @class == division.class and @groups.has(division.group)
}

pub fn Lifted.step(self, kilos: Int) -> Step {
  Step { kilos, date: @date, lifter: @lifter, club: @club, meet: @meet }
}

pub data LiftedIndexes { division: store.Index<DivisionKey> }

pub LiftedIndexes is store.Indexes<Text, Lifted> {
  fn add_keys(edit self, _id: Text, lifted: Lifted) {
    claim every key: (Text, Text) {
      @division.has(key)
        == ((old @division).has(key)
          or any group in lifted.groups { key == (lifted.class.name, group.name) })
    }

    for group in lifted.groups { @division.add(key_of(lifted.division(group))) }
  }
}
