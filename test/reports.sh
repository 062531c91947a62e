#!/bin/sh
# Whole reports that the owner gave.
set -eu

reports="$(dirname "$0")/reports"
check() {
  name=$1
  shift
  "$PROGRAM" "$@" > report
  diff "$reports/$name.txt" report
}

check perfect --lost 0 --late 0 --repeated 0 --crashes 0 --days 6 --ads 50 --ad-days 2 --servers 2
check crashes --lost 0 --late 0 --repeated 0 --crashes 100 --days 6 --ads 100 \
  --ad-days 1 --servers 2 --renewals 80
check lossy --lost 90 --days 6 --ads 50 --ad-days 2 --servers 2 --renewals 80
check lossy-then-quiet --lost 90 --days 6 --ads 50 --ad-days 2 --servers 2 \
  --renewals 80 --quiet-days 12
check dead --lost 100 --days 3 --ads 20 --ad-days 2 --servers 2
check half-lost --lost 50 --days 20 --ads 100 --ad-days 5

check each-server --list-servers

"$PROGRAM" --lost 90 > report
grep -qx 'lapsed        201 edits, 689 renewals, 921 sales' report
grep -qx 'pending       59 edits, 18 renewals, 173 sales' report
