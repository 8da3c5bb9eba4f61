#!/bin/sh
# Tests the output and exit codes of the built program, $PROGRAM. It runs in an empty folder.
set -eu

# Runs a command, saves what it prints in the files out and err, and checks its exit code.
expect_exit() {
  expected_code=$1
  shift
  code=0
  "$@" > out 2> err || code=$?
  if [ "$code" != "$expected_code" ]; then
    echo "$*: expected exit code $expected_code, but got $code: $(cat err)"
    exit 1
  fi
}

expect_text() {
  grep -qF -- "$2" "$1" || { echo "expected '$2' in $1, but got: $(cat "$1")"; exit 1; }
}

expect_exit 0 "$PROGRAM" start street --pattern twinkle --tempo 600 --require elm --require oak
expect_exit 1 "$PROGRAM" start street --pattern chase --tempo 60 --require elm
expect_exit 0 "$PROGRAM" status street
expect_text out 'twinkle at 600 bpm'

# A named pipe in place of a proposal doesn't hang a house.
echo 'twinkle: red green' > sheet
mkfifo street/000001.proposal
expect_exit 0 "$PROGRAM" play street --house elm --sheet sheet --until 10
expect_text err "change 1 called off: the proposal can't be read"

expect_exit 1 "$PROGRAM" propose street --tempo 90
expect_text out 'change 2 called off: no answer from elm, oak'

# What a command did stands, even if its output can't be written.
to_full_disk() { "$@" > /dev/full; }
expect_exit 101 to_full_disk "$PROGRAM" start lane --pattern twinkle --tempo 60 --require elm --in 1h
echo '{"ready":[4]}' > lane/000001.answer.elm
expect_exit 101 to_full_disk "$PROGRAM" propose lane --tempo 90
expect_exit 101 to_full_disk "$PROGRAM" status lane
expect_exit 0 "$PROGRAM" status lane
expect_text out 'change 1 agreed: the same pattern at 90 bpm from beat 4'

expect_exit 2 "$PROGRAM" status missing
expect_text err 'no such file or folder'

expect_exit 0 "$PROGRAM" --help
expect_text out usage
