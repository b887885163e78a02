#!/bin/sh
# Runs made-up days through the built package. The hashes of their answers are recorded, so that
# no change to them goes unnoticed. Only the last day has a bar for a book's fit.
set -e
stet build bench/make_day.stet -o tmp/test-make-day >/dev/null
stet build bench/day.stet -o tmp/test-day >/dev/null
tmp/test-make-day 10 30 | tmp/test-day 10 0 | diff test/golden/tenth-of-a-day.txt -
tmp/test-make-day 1 30 | tmp/test-day 1 0 | diff test/golden/day.txt -
tmp/test-make-day 1 30 | tmp/test-day 1 | diff test/golden/day-with-bar.txt -
