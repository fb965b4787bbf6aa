# A helper for the scripts beside it.

# Writes a show in which M1, M2 and so on are all live.
# Arguments: how many, the permitted range, and their tuning range if it isn't 606 to 630.
crowd() {
  echo "permit: $2"
  seq "$1" | sed "s/.*/mic M&: ${3:-606 to 630} step 25 kHz/"
  echo "scene Finale: $(seq "$1" | sed 's/^/M/' | paste -s -d , -)"
}
