#!/bin/sh
# Adds a mutation that moves a board, in a copy of the project. It mustn't compile if it hands
# `change_board` the board's own revision, since no screen would ever be too old for it.
set -eu
project=$(cd "$(dirname "$0")/.." && pwd)
copy=$(mktemp -d)
trap 'rm -rf "$copy"' EXIT
cd "$project"
cp -R package.stet saved share site src "$copy"
cd "$copy"

# $1 is the revision that it passes, and $2 is part of the error that it has to get. $3 is the
# method that it calls, if that isn't `change_board`.
expect_refused() {
  cat "$project/src/boards.stet" - > src/boards.stet <<END_OF_MUTATION

export mutation move(edit db: State, edit tx: Tx, id: Text, location: records.Detail) {
  made = access.as_engineer(db, tx, :hardware)
  board = db.board(id)
  change = Change.edited(board.details, BoardDetails { ..board.details, location })
  db.${3:-change_board}(id, $1, Entry { change, note: "", made })
}
END_OF_MUTATION
  if stet check > report 2>&1 || ! grep -q "$2" report; then
    cat report
    echo "A mutation that passes $1 should have been refused with $2." >&2
    exit 1
  fi
}

expect_refused 'board.revision' 'type-mismatch'
expect_refused 'Seen.of(Viewed { revision: board.revision })' 'nobody may use'
expect_refused 'Viewed { revision: board.revision }' 'not-public' log_change
