#!/bin/sh
# Adds a query that leaks private rows to a copy of the project, and checks that it's refused.
set -eu
project=$(cd "$(dirname "$0")/.." && pwd)
copy=$(mktemp -d)
trap 'rm -rf "$copy"' EXIT
tar -C "$project" --exclude=tmp -cf - package.stet saved share site src test | tar -C "$copy" -xf -
cd "$copy"

# Takes a query's body, and any import that it needs. The error has to be about the leak, and not a
# slip in the query.
is_refused() {
  { echo "${2:-}"; cat "$project/src/records.stet"; } > src/records.stet
  cat >> src/records.stet <<END

export query at_meet(_user: User?, db: State, class: WeightClass, year: Int) -> List<Text> by anyone {
  $1
}
END
  if stet check > check.log 2>&1 || ! grep -Eq 'error: (private-field|other-route)' check.log; then
    cat check.log
    echo "This leak wasn't caught: $1"
    exit 1
  fi
}

is_refused 'db.approved.all_with_key(it => it.division, (class.name, "open")).values().filter(it => it.date.year == year).map(it => it.lifter)'
is_refused 'db.recalls.all().values().filter(it => it.is_returned and year > Int(class)).map(it => it.claim_id)'
is_refused 'db.approved().all().values().filter(it => it.class == class and it.date.year == year).map(it => it.lifter)'
is_refused 'db.recalls().all().values().filter(it => it.is_returned and year > Int(class)).map(it => it.claim_id)'
is_refused 'book.holders(db, Division { class, group: :open }, :total).filter(it => it.date.year == year).map(it => "{it.sent_at}")'
is_refused '["{rules.names_are_readable(db, db)} {class.name} {year}"]' 'import ./rules'
