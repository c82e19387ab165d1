#!/bin/sh
# Bids stay sealed because a program that peeks at them doesn't compile. This tries two such
# programs against a copy of the library, after an honest one to show that the copy works.
set -eu

src="$(dirname "$0")/../src"
mkdir proofs rules
cp "$src"/*.stet .
cp "$src"/proofs/*.stet proofs
cp "$src"/rules/*.stet rules

check() {
  printf 'import ./auction { Auction }\n\npub fn run(take auction: Auction) -> Int { %s }\n' "$1" > caller.stet
  stet check caller.stet > out 2>&1
}

check 'auction.settle().pickups.size'

if check 'auction.bids.size'; then exit 1; fi
grep -q 'private-field' out

if check 'auction.settle().pickups.size + auction.settle().pickups.size'; then exit 1; fi
grep -q 'use-after-move' out
