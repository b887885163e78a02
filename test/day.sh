#!/bin/sh
# Runs made-up days through the built package. The hashes of their answers were recorded before the
# package was tuned, when it had no bar for a book's fit. The last day has the default bar.
set -e
stet build bench/make_day.stet -o tmp/test-make-day >/dev/null
stet build bench/day.stet -o tmp/test-day >/dev/null
tmp/test-make-day 10 30 | tmp/test-day 10 0 | diff test/golden/tenth-of-a-day.txt -
tmp/test-make-day 1 30 | tmp/test-day 1 0 | diff test/golden/day.txt -
tmp/test-make-day 1 30 | tmp/test-day 1 | diff test/golden/day-with-bar.txt -
