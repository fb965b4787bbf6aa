#!/bin/sh
# Runs the built program on a show that needs a real search, and checks its exit codes.
set -eu
. "$(dirname "$0")/crowd.sh"

expect_exit() {
  expected=$1
  shift
  code=0
  "$@" > out 2> err || code=$?
  [ "$code" = "$expected" ] || { echo "$*: exit code $code, not $expected: $(cat err)"; exit 1; }
}

crowd 12 '606 to 614' > tight.show
expect_exit 0 "$PROGRAM" tight.show
grep -q '^CLEAN' out

# Given back, that page retunes nothing. If one microphone is far out of place, only that one moves.
mv out tight.page
expect_exit 0 "$PROGRAM" --effort 0 --from tight.page tight.show
grep -q '^Retunes: 0, the fewest' out
{ cat tight.show; echo 'now M7: 700'; } > moved.show
expect_exit 0 "$PROGRAM" --effort 0 --from tight.page moved.show
grep -q '^Retunes: 1, the fewest' out

# Too many to fit. The same show always gets the same plan, and none is a direct clash.
crowd 16 '606 to 614' > crowded.show
expect_exit 1 "$PROGRAM" --effort 1 crowded.show
mv out first
expect_exit 1 "$PROGRAM" --effort 1 - < crowded.show
cmp first out
grep -q '^NOT CLEAN: no clean plan was found' out
if grep 'needs 350 kHz' out; then exit 1; fi

# So do the same settings for today.
expect_exit 1 "$PROGRAM" --effort 1 --from tight.page crowded.show
mv out first
expect_exit 1 "$PROGRAM" --effort 1 --from tight.page crowded.show
cmp first out

# The most that fit with no direct clash
crowd 23 '606 to 614' > packed.show
expect_exit 1 "$PROGRAM" --effort 1 packed.show
if grep 'needs 350 kHz' out; then exit 1; fi

# Seven don't quite fit in 2 MHz. Given back, their page still has none under 175 kHz apart.
crowd 7 '863 to 865' '863 to 865' > seven.show
expect_exit 1 "$PROGRAM" --effort 1 seven.show
mv out seven.page
expect_exit 1 "$PROGRAM" --effort 1 --from seven.page seven.show
awk '/needs 350 kHz/ && $2 < 175 { print; exit 1 }' out

expect_exit 2 "$PROGRAM" absent.show
[ ! -c /dev/full ] || expect_exit 3 sh -c '"$PROGRAM" tight.show > /dev/full'
