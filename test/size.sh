#!/bin/sh
# Times the built program on shows far larger than a youth theater's.
set -eu

# Arguments: the exit code, the microphones, the scenes, how many are live in each, the range, the step.
try() {
  awk -v mics="$2" -v scenes="$3" -v live="$4" -v range="$5" -v step="$6" 'BEGIN {
    print "permit: " range
    for (m = 0; m < mics; m++) print "mic M" m ": " range " step " step
    for (s = 0; s < scenes; s++) {
      line = "scene S" s ": M" (s * 3) % mics
      for (m = 1; m < live; m++) line = line ", M" (s * 3 + m) % mics
      print line
    }
  }' > big.show

  start=$(date +%s)
  code=0
  "$PROGRAM" --effort 2 big.show > out || code=$?
  echo "$2 microphones, $4 live in each of $3 scenes, $5 by $6: $(( $(date +%s) - start )) s"
  [ "$code" = "$1" ] || { echo "exit code $code, not $1"; exit 1; }

  # The page is given back with two microphones out of place.
  start=$(date +%s)
  code=0
  { cat big.show; echo 'now M1: 650'; echo 'now M2: 650'; } > moved.show
  "$PROGRAM" --effort 2 --from out moved.show > again || code=$?
  echo "  from its page: $(( $(date +%s) - start )) s, $(grep '^Retunes' again)"
  [ "$code" = "$1" ] || { echo "exit code $code, not $1"; exit 1; }
  [ "$1" = 1 ] || grep -q '^Retunes: [12], the fewest' again

  # Then the even ones are kept, and M1 starts on top of M0.
  start=$(date +%s)
  code=0
  { cat big.show; echo "now M1: $(awk '$1 == "M0" { print $2; exit }' out)"; } > kept.show
  seq 0 2 $(( $2 - 1 )) | sed 's/^/keep: M/' >> kept.show
  "$PROGRAM" --effort 1 --from out kept.show > again || code=$?
  echo "  with half kept: $(( $(date +%s) - start )) s, $(grep '^Retunes' again)"
  [ "$code" = "$1" ] || { echo "exit code $code, not $1"; exit 1; }
  grep -q '^Kept: M0, M2, ' again
  [ "$(even_settings again)" = "$(even_settings out)" ]
}

even_settings() { awk '/^M[0-9]*[02468] / { print $1, $2 }' "$1"; }

try 0 32 1 32 '606 to 694' '25 kHz'
try 0 300 100 12 '606 to 694' '25 kHz'
try 0 900 300 3 '606 to 694' '25 kHz'  # Each scene is a group.
try 1 64 20 48 '606 to 694' '25 kHz'
try 1 30 1 30 '863 to 865' '25 kHz'
try 0 40 1 40 '0.000001 to 3000000' '0.001 kHz'
