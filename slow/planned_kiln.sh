#!/bin/sh
# Has A plan a firing of 400 pots, and measures the plan that's printed. Run `stet build` first.
set -e
project=$(cd "$(dirname "$0")/.." && pwd)
folder=$(mktemp -d)
trap 'rm -r "$folder"' EXIT
cd "$folder"
PROGRAM="$project/tmp/main" "$project/test/full_kiln.py" --plan
