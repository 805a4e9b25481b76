#!/bin/sh
# Uses the library as README.md says to, from a project of its own, with the example as its main.
set -eu

paddy=$(cd "$(dirname "$0")/.." && pwd)
stet new user tool empty
cd user
stet add "$paddy/src" coop/planner
cp "$paddy/examples/terraces.json" src
sed 's|import /src/planner|import coop/planner|; s|import /src/|import coop/planner/|' \
  "$paddy/examples/library.stet" > src/main.stet
stet run src/main.stet > out
grep -q 'west lacks .* would let treated water out of east' out
