// Where a claim has got to.

// `withdrawn` is for a claim whose approval the secretary has withdrawn.
pub table Status | label: Str {
  waiting        | "Waiting"
  approved       | "Approved"
  declined       | "Declined"
  withdrawn      | "Withdrawn"
}

// Whether a secretary may give a claim the status `next`.
pub table Status.may_become(self, next: Status) -> Bool {
  :waiting  | :declined  => true
  :approved | :withdrawn => true
  :approved | _          => false
  _         | :approved  => true
  _         | _          => false
}

pub fn Status.was_ever_approved(self) -> Bool { self is :approved | :withdrawn }

// The rule that freezes an approved card rests on this: no decision makes a claim look as if it had
// never been approved.
pub proof fn approval_is_remembered(status: Status, next: Status) {
  claim Status.approved.was_ever_approved()
  claim if status.was_ever_approved() and status.may_become(next) { next.was_ever_approved() }
}

pub type Reason = Text
  where not it.is_blank() and it.char_count() <= 500, "Give a reason, in up to 500 characters."

// What has come of one lift of a claim. A former record was broken later, and keeps its
// certificate.
pub table Standing | label: Str             | has_certificate: Bool {
  no_record        | "No record"            | false
  current          | "Current record"       | true
  former           | "Former record"        | true
  recalled         | "Certificate recalled" | false
  returned         | "Certificate returned" | false
}
