// Where a claim has got to.

pub table Status | label: Str {
  waiting        | "Waiting"
  approved       | "Approved"
}
