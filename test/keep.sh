#!/bin/sh
# Thirteen microphones that barely fit are clean, whether M1 is kept or has just that channel.
set -eu
. "$(dirname "$0")/crowd.sh"

crowd 13 '606 to 615' > thirteen.show
for channel in 613 609 606; do
  sed "s/^mic M1:.*/mic M1: $channel/" thirteen.show | "$PROGRAM" -
  { cat thirteen.show; echo "now M1: $channel"; echo 'keep: M1'; } | "$PROGRAM" -
done
