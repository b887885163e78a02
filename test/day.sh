#!/bin/sh
# Runs a made-up day through the built package. The hashes of its answers were recorded before the
# package was tuned.
set -e
stet build bench/make_day.stet -o tmp/test-make-day >/dev/null
stet build bench/day.stet -o tmp/test-day >/dev/null
tmp/test-make-day 10 30 | tmp/test-day 10 | diff test/golden/tenth-of-a-day.txt -
