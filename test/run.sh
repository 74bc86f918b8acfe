#!/bin/sh
# Tests the output and exit codes of the built program, $PROGRAM. It runs in an empty folder.
set -eu

# Runs a command, saves what it prints in the files out and err, and checks its exit code.
expect_exit() {
  expected_code=$1
  shift
  code=0
  "$@" > out 2> err || code=$?
  if [ "$code" != "$expected_code" ]; then
    echo "$*: expected exit code $expected_code, but got $code: $(cat err)"
    exit 1
  fi
}

expect_text() {
  grep -qF -- "$2" "$1" || { echo "expected '$2' in $1, but got: $(cat "$1")"; exit 1; }
}

cp -R "$(dirname "$0")/../example" v
expect_exit 0 "$PROGRAM" sheet v
diff "$(dirname "$0")/time-sheet.txt" out

expect_exit 2 "$PROGRAM" sheet missing
expect_text err 'no such file or folder'

mkdir books
expect_exit 0 "$PROGRAM" start-ledger books
expect_text out 'Started an empty ledger in books.'
expect_exit 1 "$PROGRAM" start-ledger books
expect_text err already
expect_exit 2 "$PROGRAM" start-ledger missing

# A link to a drive that isn't mounted still stands for a ledger.
mkdir linked
ln -s ../unmounted/ledger.json linked/ledger.json
expect_exit 1 "$PROGRAM" start-ledger linked
expect_text err already

# A link to the ledger's folder works, but one to ledger.json doesn't, wherever it leads.
ln -s books alias
expect_exit 0 env DEMURRAGE_LEDGER=alias "$PROGRAM" ledger
mkdir b2
ln -s ../books/ledger.json b2/ledger.json
for folder in b2 linked; do
  expect_exit 2 env DEMURRAGE_LEDGER=$folder "$PROGRAM" settle 1 sent
  expect_text err "the ledger's own folder"
  test ! -e $folder/ledger.lock
done

expect_exit 0 "$PROGRAM" --help
expect_text out usage
