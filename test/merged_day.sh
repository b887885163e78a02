#!/bin/sh
# Merges 10,000 pairs among a whole day's ten million taggings. The program fails unless the themes
# and shares are those for members who typed each group's name.
set -e
stet build checks/merged_day.stet -o tmp/test-merged-day >/dev/null
test "$(tmp/test-merged-day pairs)" = "9500000 counted, 9384467 by group, 38053 tags"
