#!/bin/sh
# Sends the largest card files against 5,000 lines of their amount, all with different names, and
# gives 1,000 lines the longest list. That takes a few minutes. Run it from the project's top.
set -e
stet build
export PROGRAM=tmp/main PORT=${PORT:-8099} DATA=$(mktemp -d)
trap 'rm -r "$DATA"' EXIT
URL=http://127.0.0.1:$PORT kit/bin/with-database test/largest.py --full
