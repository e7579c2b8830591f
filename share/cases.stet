// What the secretary decides on, whether from a review or from the desk's list.
import ./card { Card }
import ./status { Status }
import ./steps { Stake }

// All that a decision rests on. The page passes this back, and the decision is refused if the card,
// the status or any history in the claim's groups has changed since she saw them.
pub data Case { id: Text, card: Card, status: Status, version: Version, stakes: List<Stake> }

// What shows that a claim or its histories have changed, even if they've been changed back.
// `revision` goes up by one for each of the claim's groups in which a decision changes a history.
pub data Version { sent_at: Moment, decision_count: Int, revision: Int }
