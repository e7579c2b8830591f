#!/bin/sh
# Runs test/large_book.mjs on an optimized build, with 3,000 approved claims. It takes ten minutes.
set -eu
cd "$(dirname "$0")/.."
project=$(pwd)
stet build
folder=$(mktemp -d)
trap 'rm -rf "$folder"' EXIT
cd "$folder"
port=${PORT:-18080}
BOOK_SIZE=750 PROGRAM="$project/tmp/main" PORT=$port URL="http://127.0.0.1:$port" \
  node "$project/test/large_book.mjs"
