#!/bin/sh
# On disks that are just large enough for a season, no ad is turned away. On disks that are far too
# small, many are, but none is left waiting, all the space comes back and no rule breaks.
set -eu

"$PROGRAM" --disk 4600 > report
grep -qx 'turned away   0 ads' report

timeout 60 "$PROGRAM" --disk 500 --quiet-days 100 > report
grep -q '^ads  *[0-9,]* posted, 0 waiting, 0 live$' report
grep -q '^turned away   [1-9][0-9],[0-9]* ads$' report
grep -q '^space  *\([0-9,]*\) MB reclaimed of \1 MB written$' report
grep -q '^Audit: every search, move and drop kept the rules.$' report
