#!/bin/sh
# Tests the output and exit codes of the built program, $PROGRAM. It runs in an empty folder.
set -eu

# Runs a command, saves what it prints in the files out and err, and checks its exit code.
expect_exit() {
  expected_code=$1
  shift
  code=0
  "$@" > out 2> err || code=$?
  if [ "$code" != "$expected_code" ]; then
    echo "$*: expected exit code $expected_code, but got $code: $(cat err)"
    exit 1
  fi
}

expect_text() {
  grep -qF -- "$2" "$1" || { echo "expected '$2' in $1, but got: $(cat "$1")"; exit 1; }
}

printf 'site a\nsite डाँडा\ngateway a\nlink a डाँडा 90%%\n' > valley
expect_exit 0 "$PROGRAM" valley new
expect_text new/settings/डाँडा.conf 'to internet  via a  NO SAFE BACKUP'

printf 'gateway डाँडा\n' | cat valley - > changed
expect_exit 0 "$PROGRAM" --first डाँडा --from new changed newer
expect_text newer/visits.txt '1. डाँडा'

expect_exit 3 "$PROGRAM" valley new
expect_text err 'already exists'

expect_exit 3 "$PROGRAM" valley valley
expect_text valley 'gateway a'

expect_exit 2 "$PROGRAM" missing other
expect_text err 'no such file or folder'

expect_exit 0 "$PROGRAM" --help
expect_text out usage
expect_text out '--first SITE'
