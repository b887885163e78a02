#!/bin/sh
# Runs five million taggings through the built package, on its real vector instructions. The
# program fails unless it finds the true themes, and the fit mustn't depend on the number of cores.
set -e
stet build checks/large.stet -o tmp/test-large >/dev/null
all_cores=$(tmp/test-large)
one_core=$(STET_CORES=1 tmp/test-large)
fit=$(echo "$all_cores" | grep 'has_settled: true')
echo "$one_core" | grep -qxF "$fit"
