#!/bin/sh
# Compares browse and nearest with plain versions, on a whole day's books and 24 themes.
set -e
stet build checks/plain_day.stet -o tmp/test-plain-day >/dev/null
test "$(tmp/test-plain-day 1)" = "192747 books, 24 themes, 83 requests had answers"
