#!/bin/sh
# Whole seasons in which renewed ads wait in skipped shards, for an hour or on small disks for weeks.
# Searches have to show them, and --fresh may change only the ads shown and its own line.
set -eu

# A report, less the shard reads and the column of ads shown.
rest_of() {
  awk '/^to day/ { rows = 1 } /^$/ { rows = 0 } rows { $3 = "" } !/^shard reads/' "$1"
}

for disk in "" "--disk 2000"; do
  "$PROGRAM" $disk > plain
  "$PROGRAM" $disk --fresh 3 > fresh
  grep -q '^Audit: every search, move and drop kept the rules.$' fresh
  grep -q '^shard reads   [1-9][0-9,]* read, [1-9][0-9,]* skipped$' fresh
  rest_of plain > expected
  rest_of fresh | diff expected -
done
