#!/bin/sh
# Sends each of the largest inputs while someone else keeps filing reports, which takes a few
# minutes. Run it from the project's top.
set -e
stet build
export PROGRAM=tmp/main PORT=${PORT:-8099} DATA=$(mktemp -d)
trap 'rm -r "$DATA"' EXIT
URL=http://127.0.0.1:$PORT kit/bin/with-database test/largest.py --busy
