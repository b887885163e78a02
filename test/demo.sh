#!/bin/sh
# Builds the demo, and checks what it prints for a shelf of real books.
set -e
stet build demo/main.stet -o tmp/test-demo >/dev/null
tmp/test-demo | diff test/golden/demo.txt -

# The shelf's spoilers can't be asked for.
status=0
message=$(tmp/test-demo Emma more "the dog dies" 2>&1) || status=$?
test "$status" = 1
test "$message" = 'error: no theme has the tag "the dog dies"'

# "Cozy" has a trace in the mystery theme, which mustn't make a hard-boiled novel count as cozier.
answers=$(tmp/test-demo "Gone Girl" less dark more cozy | tail -n 3 | cut -d: -f1)
test "$answers" = "  The Murder at the Vicarage
  The Thursday Murder Club
  Cranford"

# "Cosy" is merged into "cozy", and "tbr" is in a group that's ignored.
test "$(tmp/test-demo "Gone Girl" less dark more cosy | tail -n 3 | cut -d: -f1)" = "$answers"
status=0
message=$(tmp/test-demo Emma more tbr 2>&1) || status=$?
test "$status" = 1
test "$message" = 'error: no theme has the tag "tbr"'
