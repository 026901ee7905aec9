#!/bin/sh
# Usage: slow/largest.sh [MODE...], from the project's top.
#
# Runs the modes of test/largest.py that are too slow for the gate, or just those that are named.
# Each takes a few minutes, and gets an empty database.
set -e
[ $# -gt 0 ] || set -- busy full fares
stet build
export PROGRAM=tmp/main PORT=${PORT:-8099}
export URL=http://127.0.0.1:$PORT
folder=$(mktemp -d)
trap 'rm -r "$folder"' EXIT
for mode in "$@"; do
  echo "== $mode"
  DATA=$folder/$mode kit/bin/with-database test/largest.py "$mode"
done
