#!/bin/sh
# Yesterday's show gets yesterday's page. A crowded show's settings depend on how work is counted and
# shared out, and on the order of the random draws, so a change to any of those is likely to fail here.
set -eu
. "$(dirname "$0")/crowd.sh"

# Arguments: the page's cksum, and then the program's own. It leaves the page in `page`.
expect_page() {
  expected=$1
  shift
  "$PROGRAM" "$@" > page || [ $? = 1 ]
  sum=$(cksum < page | cut -d ' ' -f 1)
  [ "$sum" = "$expected" ] || { echo "$*: cksum $sum, not $expected"; head -n 40 page; exit 1; }
}

crowd 12 '606 to 614' > tight.show
expect_page 4112848535 tight.show
mv page tight.page

crowd 23 '606 to 614' > packed.show
expect_page 3853367726 --effort 1 packed.show

crowd 16 '606 to 614' > crowded.show
expect_page 1649454283 --effort 0 crowded.show
expect_page 475674592 --effort 1 crowded.show
expect_page 3304361031 --effort 1 --from tight.page crowded.show

{ cat crowded.show; echo 'keep: M2, M5'; } > kept.show
expect_page 1583296208 --effort 1 --from tight.page kept.show

# Noise takes away three microphones' settings.
crowd 12 '606 to 606.7, 608 to 615.5' > noisy.show
expect_page 1151728224 --effort 1 --from tight.page noisy.show

# Two groups have to be moved apart.
crowd 8 '606 to 614' > half.show
{ cat half.show; sed 's/M\([0-9]\)/N\1/g; s/Finale/Opening/' half.show; } > halves.show
expect_page 1645096093 halves.show
