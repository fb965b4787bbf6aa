#!/bin/sh
# Thirteen microphones that barely fit are clean, whether M1 is kept or has just that channel.
set -eu

others() {
  echo 'permit: 606 to 615'
  seq 2 13 | sed 's/.*/mic M&: 606 to 630 step 25 kHz/'
  echo "scene Finale: $(seq 13 | sed 's/^/M/' | paste -s -d , -)"
}

for channel in 613 609 606; do
  { echo "mic M1: $channel"; others; } | "$PROGRAM" -
  { echo 'mic M1: 606 to 630 step 25 kHz'; others; echo "now M1: $channel"; echo 'keep: M1'; } |
    "$PROGRAM" -
done
