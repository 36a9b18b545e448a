#!/bin/sh
# Runs test/largest_station.mjs with every due load ticked and every pick offered. The gate doesn't
# run this, since it can take over a minute.
set -e
cd "$(dirname "$0")/.."
stet build
project=$PWD port=${PORT:-18123} folder=$(mktemp -d)
trap 'rm -r "$folder"' EXIT
cd "$folder"
EVERY_LOAD=1 PROGRAM=$project/tmp/main PORT=$port URL=http://127.0.0.1:$port \
  node "$project/test/largest_station.mjs"
