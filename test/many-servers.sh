#!/bin/sh
# The largest cluster that's allowed, for long enough to open a second period.
set -eu

"$PROGRAM" --servers 1000 --days 9 > report
grep -q '^Audit: every search, move and drop kept the rules.$' report
