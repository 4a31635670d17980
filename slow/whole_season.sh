#!/bin/sh
# Runs test/largest.py with shifts on all 120 days that a forecast can cover, patterns of 180 days,
# and 500 sessions on every host. That takes over a minute, so the gate doesn't run this.
set -e
cd "$(dirname "$0")/.."
project=$PWD
stet build

folder=$(mktemp -d)
trap 'rm -rf "$folder"' EXIT
cd "$folder"
export DAYS=120 PATTERN_DAYS=180 CROWDED=200
PORT=${PORT:-8190} PROGRAM="$project/tmp/main" python3 "$project/test/largest.py"
