#!/bin/sh
# Builds the demo, and checks what it prints for a shelf of real books.
set -e
stet build demo/main.stet -o tmp/test-demo >/dev/null
tmp/test-demo | diff test/golden/demo.txt -

# The shelf's spoilers can't be asked for.
status=0
message=$(tmp/test-demo Emma more "the dog dies" 2>&1) || status=$?
test "$status" = 1
test "$message" = 'error: no theme has the tag "the dog dies"'
