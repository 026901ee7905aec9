#!/bin/sh
# Sends one card file that moves 250,000 pairs, and fails if that takes 15 s. It's meant for four
# idle cores, and setting it up takes a few minutes. Run it from the project's top.
set -e
stet build
export PROGRAM=tmp/main PORT=${PORT:-8099} DATA=$(mktemp -d)
trap 'rm -r "$DATA"' EXIT
URL=http://127.0.0.1:$PORT kit/bin/with-database test/largest.py --fares
