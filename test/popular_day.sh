#!/bin/sh
# It fails unless a whole day's most tagged books are described by their main genres.
set -e
stet build checks/popular_day.stet -o tmp/test-popular-day >/dev/null
tmp/test-popular-day
