#!/bin/sh
# 50,000 ads in a shard each, and most are edited and sold. This takes a few seconds, unless the
# work for each change grows with the number of shards, and then it takes many minutes.
set -eu

timeout 90 "$PROGRAM" --capacity 1 --days 3 --ads 10000 --ad-days 2 --edits 100 --sales 100 > report
grep -q '^Audit: every search, move and drop kept the rules.$' report
