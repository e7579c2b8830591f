// What the secretary has checked and approved since she came to the desk. The list follows other
// people's changes, and she may not have noticed one. `calls.deciding_on` would catch that, but it
// forgets a row that goes out of view, and would stop her after each of her own approvals.
import ../../share/card { Card }
import ../../share/cases { Case, Version }
import ../../share/groups { Division }
import ../../share/waiting { Waiting }
import ../../src/trays { TrayRow }

pub type Visit {
  // By claim id. Each row as it first came, or as it was when she was last told to check it.
  checked: Map<Text, Checked>,
  own: List<Approval>,  // Her approvals from the list, oldest first. The last may be on its way.
}

// `revision_by_others` is the server's revision less what her own approvals have added to it. So it
// stays true as she works down the list, and only someone else's change makes it out of date.
data Checked { card: Card, sent_at: Moment, decision_count: Int, revision_by_others: Int }

// `divisions` are those in which it sets a record, and so adds one to the revision.
data Approval { id: Text, divisions: Set<Division> }

pub fn Visit.new() -> Visit { Visit { checked: Map(), own: [] } }

// Notes each row that's new, and the one that she has just been told to check again.
pub fn Visit.note(edit self, rows: [TrayRow], told_id: Text?) {
  // An approval that's still on its way isn't in these rows' revisions.
  listed = Set.of(rows.map(it => it.id))
  saved = @own.filter(it => not listed.has(it.id))
  for row in rows {
    Waiting { card, version, .. } = row.waiting else continue
    if @checked.has(row.id) and row.id != told_id { continue }
    @checked[row.id] = Checked {
      card,
      sent_at: version.sent_at,
      decision_count: version.decision_count,
      revision_by_others: version.revision - revisions_by(saved, card),
    }
  }
}

// The case with the card that she checked, and the version that it has if nobody else has changed
// it since. The server refuses it otherwise.
pub fn Visit.as_checked(self, case: Case) -> Case {
  Checked { card, sent_at, decision_count, revision_by_others } = @checked[case.id]
  revision = revision_by_others + revisions_by(@own, card)
  Case { ..case, card, version: Version { sent_at, decision_count, revision } }
}

// Call this before it's sent, since the list may show its effect before it's answered.
pub fn Visit.add_approval(edit self, case: Case) {
  divisions = case.stakes.filter(it => it.sets_record).map(it => case.card.division(it.group))
  @own.push(Approval { id: case.id, divisions: Set.of(divisions) })
}

// For one that has failed. If it was saved after all, it then counts as someone else's change and
// stops her, which is the safer mistake.
pub fn Visit.drop_last_approval(edit self) { _ = @own.pop() }

// How much these approvals have added to a card's revision.
fn revisions_by(approvals: [Approval], card: Card) -> Int {
  card.divisions().sum(division => approvals.count(it => it.divisions.has(division)))
}
