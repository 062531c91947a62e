#!/bin/sh
# Runs the built program for a whole season, and then until every ad has expired.
set -eu

"$PROGRAM" --quiet-days 100 > report
grep -q '^ads  *60,000 posted, 0 waiting, 0 live$' report
grep -q '^space  *\([0-9,]*\) MB reclaimed of \1 MB written$' report
grep -q '^Audit: every search, move and drop kept the rules.$' report
