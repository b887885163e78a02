#!/bin/sh
# Compares browse and nearest with plain versions, on a whole day's books and 24 themes.
set -e
stet build bench/check_day.stet -o tmp/test-check-day >/dev/null
test "$(tmp/test-check-day 1)" = "192747 books, 24 themes, 83 requests had answers"
