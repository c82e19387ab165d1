#!/bin/sh
# Settles a day far larger than any real network's, with every kind of request, and checks from the
# printout and the saved file that no point and no kilogram went missing.
set -eu

kitchens=${KITCHENS:-5000}
loads=${LOADS:-20000}
requests=${REQUESTS:-100000}

awk -v kitchens="$kitchens" 'BEGIN {
  printf "{\"foods\": [\"rice\", \"meat\"], \"kitchens\": {"
  for (k = 0; k < kitchens; k++) {
    printf "%s\"k%d\": {\"points\": 1000, \"excludes\": [%s]}\n", k ? "," : "", k, k % 5 ? "" : "\"meat\""
  }
  print "}}"
}' > network.json

awk -v kitchens="$kitchens" -v loads="$loads" -v requests="$requests" '
function below(n) { return int(rand() * n) }
function share(kitchen, points, kg) {
  return sprintf("{\"kitchen\": \"k%d\", \"points\": %d, \"kg\": %d}", kitchen % kitchens, points, kg)
}
function bid(kitchen,   points, shares) {
  points = below(400) - 40
  if (below(4)) shares = share(kitchen, points, 100)
  else shares = share(kitchen, points, 60) "," share(kitchen + 1, 0, 40)
  return sprintf("{\"load\": \"l%d\", \"shares\": [%s]}", below(loads), shares)
}
BEGIN {
  srand(1)
  printf "{\"reports\": {"
  for (k = 0; k < kitchens; k++) {
    printf "%s\"k%d\": {\"meals\": %d, \"room\": {\"dry\": 500}}\n", k ? "," : "", k, below(900)
  }
  printf "}, \"loads\": {"
  for (l = 0; l < loads; l++) {
    printf "%s\"l%d\": {\"contains\": [\"%s\"], ", l ? "," : "", l, l % 3 ? "rice" : "meat"
    print "\"storage\": \"dry\", \"kg\": 100, \"max_bonus\": 40}"
  }
  printf "}, \"requests\": {"
  for (r = 0; r < requests; r++) {
    printf "%s\"r%d\": [%s%s]\n", r ? "," : "", r, bid(r), r % 2 ? "" : "," bid(r)
  }
  print "}}"
}' > day.json

"$PROGRAM" network.json day.json --next next.json > out

points=$(awk '/"(points|fund)":/ { sum += $2 } END { printf "%d", sum }' next.json)
test "$points" = $((kitchens * 1000))

# A pickup's row has five columns, and an unclaimed load's has one.
kg=$(awk '/^l[0-9]/ { sum += NF == 5 ? $3 : 100 } END { printf "%d", sum }' out)
test "$kg" = $((loads * 100))

awk '/^l[0-9]/ && $5 > 0 { paid = 1 } END { exit !paid }' out
if grep '^Refused' out; then exit 1; fi
