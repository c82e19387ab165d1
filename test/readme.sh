#!/bin/sh
# Runs the commands in README.md's `sh` blocks, and checks that they print its `text` blocks.
set -eu

top="$(dirname "$0")/.."
blocks() { sed -n "/^\`\`\`$1\$/,/^\`\`\`\$/p" "$top/README.md" | grep -v '^```'; }

mkdir sample tmp
cp "$top"/sample/*.json sample
cp "$PROGRAM" tmp/main

blocks sh > example.sh
sh -e example.sh > out
blocks text | diff - out
test -s tmp/wednesday.json
