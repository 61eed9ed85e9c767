#!/bin/sh
# Runs test/planning.sh with all 20,000 candidates on one field, which is too slow for the gate's
# development build. Run `stet build` first.
set -eu
project=$(cd "$(dirname "$0")/.." && pwd)
scratch=$(mktemp -d)
trap 'rm -r "$scratch"' EXIT
cd "$scratch"
PROGRAM=$project/tmp/main CROWD_THOUSANDS=20 sh "$project/test/planning.sh"
