#!/bin/sh
# Runs the built program on the example treaty.
set -eu

here=$(dirname "$0")
example=$here/../examples/northern-banks.treaty

# Runs the program, saves what it prints in the files out and err, and checks its exit code.
expect_exit() {
  expected=$1
  shift
  code=0
  "$PROGRAM" "$@" > out 2> err || code=$?
  [ "$code" = "$expected" ] || { echo "$*: exit code $code, not $expected: $(cat err)"; exit 1; }
}

expect_exit 1 check "$example"
diff "$here/northern-banks.out" out

expect_exit 0 explain "$example" --party Norland --species cod --zone north-bank \
  --season spring --gear trawl --adopt norland-1
grep -qx '  Overridden by 7' out

printf 'party: \377\n' > latin1
expect_exit 2 check latin1
grep -q 'UTF-8' err

expect_exit 2 check
