#!/bin/sh
# Checks that drafts which can't all be written give exit code 3, even if a rule is also withheld.
set -e
german=$(dirname "$0")/../languages/de.lang

# These drafts are more than a pipe holds.
awk 'BEGIN { for (i = 0; i < 50000; i++) print "rule r" i " locked(key)" }' > many
echo 'rule gap locked(boat)' >> many

draft() {
  code=0
  "$PROGRAM" many "$german" 2> errors || code=$?
  echo "$code" > code
}

expect_lost() {
  [ "$(cat code)" -eq 3 ] && grep -q '^clauses: output was lost' errors \
    || { echo "$1 gave exit code $(cat code): $(cat errors)"; exit 1; }
}

draft > /dev/full
expect_lost 'a full disk'

draft | head -n 1 > /dev/null
expect_lost 'a closed pipe'
