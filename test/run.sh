#!/bin/sh
# Tests the output and exit codes of the built program, $PROGRAM. It runs in an empty folder.
set -eu
. "$(dirname "$0")/start_feed.sh"

# Runs a command, saves what it prints in the files out and err, and checks its exit code.
expect_exit() {
  expected_code=$1
  shift
  code=0
  "$@" > out 2> err || code=$?
  if [ "$code" != "$expected_code" ]; then
    echo "$*: expected exit code $expected_code, but got $code: $(cat err)"
    exit 1
  fi
}

expect_text() {
  grep -qF -- "$2" "$1" || { echo "expected '$2' in $1, but got: $(cat "$1")"; exit 1; }
}

expect_exit 0 "$PROGRAM" note M6 north J14-J16 25min overturned lorry
expect_exit 0 "$PROGRAM" script
expect_text out 'between junctions 14 and 16: overturned lorry'

expect_exit 0 "$PROGRAM" send
expect_text out 'new incident at J14-J16, 25 min'

expect_exit 0 "$PROGRAM" note M6 north J14-J16 closed
expect_exit 0 "$PROGRAM" send
expect_text out '#1 is now J14-J16, closed J14-J16, overturned lorry'

expect_exit 0 "$PROGRAM" note M6 north J14-J16 clear
expect_exit 0 "$PROGRAM" send
expect_text out '#1 is all clear'

expect_exit 1 "$PROGRAM" note M6 north J14-J16
expect_text err 'expected a delay'

expect_exit 2 "$PROGRAM" add missing
expect_text err 'no such file or folder'

ln -s moved.txt data/roads.txt
expect_exit 2 "$PROGRAM" note M6 north J1 5min
expect_text err "can't read the list of roads"

mv data away
ln -s share data
expect_exit 3 "$PROGRAM" script
expect_text err 'data is a link that leads nowhere'
expect_exit 3 env BULLETIN_DATA=data/desk "$PROGRAM" note M6 north J1 5min
expect_exit 3 env BULLETIN_DATA=dtaa "$PROGRAM" send

mkdir share
for target in moved.json moved/notebook.json; do
  ln -sf "$target" share/notebook.json
  expect_exit 3 "$PROGRAM" note M6 north J1 5min
  expect_text err 'notebook.json is a link that leads nowhere'
done

expect_exit 0 "$PROGRAM" --help
expect_text out usage
