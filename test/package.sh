#!/bin/sh
# Adds the library to a new project, as README.md says to, and uses it from there.
set -eu

src="$(dirname "$0")/../src"
stet new . tool empty
stet add "$src" food/auction

sed 's|^import \./auction|import food/auction|' "$src/readme.tests" > src/readme.tests
stet test src/readme.tests
