#!/bin/sh
# Settles a day far larger than any real network's, with every kind of request, and checks from the
# printout and the saved file that no point and no kilogram went missing. Then it settles the same
# day with a pantry, which makes no bids, as its last resort.
set -eu

kitchens=${KITCHENS:-5000}
loads=${LOADS:-20000}
requests=${REQUESTS:-100000}

# Half of the loads have crates of this weight, and part bids. With 0, none of them does.
crate_kg=${CRATE_KG:-10}

awk -v kitchens="$kitchens" 'BEGIN {
  printf "{\"foods\": [\"rice\", \"meat\"], \"kitchens\": {"
  for (k = 0; k < kitchens; k++) {
    printf "%s\"k%d\": {\"points\": 1000, \"excludes\": [%s]}\n", k ? "," : "", k, k % 5 ? "" : "\"meat\""
  }
  print ", \"pantry\": {\"points\": 0, \"excludes\": [\"meat\"]}}}"
}' > network.json

awk -v kitchens="$kitchens" -v loads="$loads" -v requests="$requests" -v crate_kg="$crate_kg" '
function below(n) { return int(rand() * n) }
function share(kitchen, points, kg) {
  return sprintf("{\"kitchen\": \"k%d\", \"points\": %d, \"kg\": %d}", kitchen % kitchens, points, kg)
}
function has_crates(load) { return crate_kg && load % 2 }
function part_bid(kitchen, load,   crates, terms) {
  crates = 100 / crate_kg
  terms = sprintf("\"crates\": %d, \"points_per_crate\": %d", 1 + below(crates), (below(440) - 40) / crates)
  return sprintf("{\"load\": \"l%d\", \"kitchen\": \"k%d\", %s}", load, kitchen % kitchens, terms)
}
function bid(kitchen,   load, points, shares) {
  load = below(loads)
  if (has_crates(load) && below(4)) return part_bid(kitchen, load)
  points = below(400) - 40
  if (below(4)) shares = share(kitchen, points, 100)
  else shares = share(kitchen, points, 60) "," share(kitchen + 1, 0, 40)
  return sprintf("{\"load\": \"l%d\", \"shares\": [%s]}", load, shares)
}
BEGIN {
  srand(1)
  printf "{\"reports\": {"
  for (k = 0; k < kitchens; k++) {
    printf "%s\"k%d\": {\"meals\": %d, \"room\": {\"dry\": 500}}\n", k ? "," : "", k, below(900)
  }
  printf ", \"pantry\": {\"meals\": 0, \"room\": {\"dry\": %d}}", loads
  printf "}, \"loads\": {"
  for (l = 0; l < loads; l++) {
    printf "%s\"l%d\": {\"contains\": [\"%s\"], ", l ? "," : "", l, l % 3 ? "rice" : "meat"
    if (has_crates(l)) printf "\"crate_kg\": %d, ", crate_kg
    print "\"storage\": \"dry\", \"kg\": 100, \"max_bonus\": 40}"
  }
  printf "}, \"requests\": {"
  for (r = 0; r < requests; r++) {
    printf "%s\"r%d\": [%s%s]\n", r ? "," : "", r, bid(r), r % 2 ? "" : "," bid(r)
  }
  # k0 has excluded this load, so a name of 100,000 letters is among the lost bids.
  printf ",\""
  for (letter = 0; letter < 100000; letter++) printf "x"
  printf "\": [{\"load\": \"l0\", \"shares\": [%s]}]\n", share(0, 1, 100)
  print "}}"
}' > day.json

"$PROGRAM" network.json day.json --next next.json > out

points=$(awk '/"(points|fund)":/ { sum += $2 } END { printf "%d", sum }' next.json)
test "$points" = $((kitchens * 1000))

# A row that names a kitchen has its kilograms next. A leftover's has no kitchen, and an unclaimed
# load's has only the load.
kg_in() {
  awk '/^l[0-9]/ { sum += $2 ~ /^[kp]/ ? $3 : NF == 3 ? $2 : 100 } END { printf "%d", sum }' "$1"
}

test "$(kg_in out)" = $((loads * 100))

awk '/^l[0-9]/ && $5 > 0 { paid = 1 } END { exit !paid }' out
if grep '^Refused' out; then exit 1; fi

# No other row is padded to match the long name.
test "$(awk 'length > 200' out | wc -l)" = 1

if [ "$crate_kg" != 0 ]; then
  grep -q '^Left over' out
  grep -q '^Cut short' out
fi

sed '1s/^{/{"last_resort": "pantry", /' day.json > named.json
"$PROGRAM" network.json named.json --next named-next.json > named

cmp next.json named-next.json
test "$(kg_in named)" = $((loads * 100))

# The pantry gets some food, none of it meat, and no more than its room. Every third load is meat.
awk -v room="$loads" '
  $2 == "pantry" { kg += $3; if (substr($1, 2) % 3 == 0) meat = 1 }
  END { exit meat || kg == 0 || kg > room }
' named

# No table changes but those of the food that nobody won.
results_in() { sed -E '/^(Last resort|Unclaimed load|Left over)/,/^$/d' "$1" | cksum; }
test "$(results_in out)" = "$(results_in named)"
