#!/bin/sh
# Each run has to print exactly the report of that name in reports/.
set -eu

reports="$(dirname "$0")/reports"
check() {
  name=$1
  shift
  "$PROGRAM" "$@" > report
  diff "$reports/$name.txt" report
}

check perfect --lost 0 --late 0 --repeated 0 --crashes 0 --days 6 --ads 50 --ad-days 2 --servers 2
check crashes --lost 0 --late 0 --repeated 0 --crashes 100 --days 6 --ads 100 \
  --ad-days 1 --servers 2 --renewals 80
check lossy --lost 90 --days 6 --ads 50 --ad-days 2 --servers 2 --renewals 80
check lossy-then-quiet --lost 90 --days 6 --ads 50 --ad-days 2 --servers 2 \
  --renewals 80 --quiet-days 12
check dead --lost 100 --days 3 --ads 20 --ad-days 2 --servers 2
check half-lost --lost 50 --days 20 --ads 100 --ad-days 5

check each-server --list-servers
check roomy-disks --days 20 --ads 100 --ad-days 5 --capacity 300 --servers 3 --disk 5000 \
  --list-servers
check nearly-full --lost 0 --late 0 --repeated 0 --crashes 0 --days 6 --ads 50 --ad-days 2 \
  --servers 1 --disk 254 --reserve 0 --list-servers
check reserve-alone --lost 0 --late 0 --repeated 0 --crashes 0 --days 4 --quiet-days 12 --ads 30 \
  --ad-days 2 --period 2 --servers 2 --searches 1 --list-searches --reserve 100 --list-servers
check dead-with-disks --lost 100 --days 3 --ads 20 --ad-days 1 --servers 2 --edits 0 --sales 0 \
  --renewals 0 --disk 100 --list-servers
check large-reserve --lost 0 --late 0 --repeated 0 --crashes 0 --days 6 --ads 50 --ad-days 2 \
  --servers 2 --disk 1000 --reserve 80

check fresh-renewals --lost 0 --late 0 --repeated 0 --crashes 0 --days 6 --ads 100 --ad-days 2 \
  --servers 2 --renewals 100 --searches 2 --list-searches --fresh 1
check fresh-edits-and-moves --lost 0 --late 0 --repeated 0 --crashes 0 --days 12 --ads 60 \
  --ad-days 4 --period 2 --servers 2 --renewals 0 --edits 100 --threshold 60 --searches 1 \
  --list-searches --fresh 2
check fresh-forever --days 15 --ads 60 --ad-days 4 --period 3 --servers 3 --fresh 1000000
check fresh-season --renewals 0 --fresh 3
check fresh-storm --days 12 --quiet-days 4 --ads 60 --ad-days 4 --period 2 --servers 3 \
  --renewals 0 --lost 40 --late 30 --repeated 30 --crashes 60 --searches 1 --list-searches \
  --fresh 1
check fresh-larger-disks --days 15 --ads 60 --ad-days 4 --period 3 --servers 2 --capacity 100 \
  --renewals 0 --disk 400 --list-servers --fresh 2

check renewals-with-room --lost 0 --late 0 --repeated 0 --crashes 0 --days 8 --servers 1 \
  --disk 100 --ads 5 --surge 1 --ad-days 1 --period 2 --renewals 100 --sales 0 --list-servers
check crashes-without-moves --lost 0 --late 0 --repeated 0 --servers 30 --capacity 20 \
  --crashes 100 --days 6 --ads 100 --threshold 0 --renewals 0 --searches 2 --list-searches
check large-capacity --lost 0 --late 0 --repeated 0 --crashes 0 --servers 3 --disk 500 \
  --reserve 25 --ads 40 --ad-days 3 --period 3 --days 12 --capacity 100000 --list-servers
check tiny-shards --lost 0 --late 0 --repeated 0 --crashes 0 --days 2 --servers 1 --capacity 1 \
  --disk 100 --ads 4 --surge 1 --ad-days 1 --renewals 100 --sales 0

check turned-away --lost 0 --late 0 --repeated 0 --crashes 0 --days 12 --servers 2 --disk 10 \
  --reserve 20 --ads 10 --surge 1 --ad-days 3 --period 4 --searches 1 --list-servers
check line-in-a-storm --days 8 --quiet-days 8 --servers 3 --disk 15 --reserve 20 --ads 20 \
  --ad-days 2 --period 3 --searches 1 --lost 30 --late 20 --repeated 20 --crashes 60 \
  --list-servers
check moves-refused-twice --lost 0 --late 0 --repeated 0 --crashes 0 --days 5 --servers 1 \
  --capacity 2 --disk 20 --reserve 50 --ads 6 --surge 1 --ad-days 1 --renewals 100 --sales 0 \
  --searches 1
check searches-meet-crashes --lost 0 --late 0 --repeated 0 --crashes 100 --days 6 --servers 12 \
  --capacity 100 --period 1 --threshold 100 --ads 100 --ad-days 2 --searches 48 --fresh 1
check searches-start-again --days 8 --quiet-days 4 --servers 3 --period 1 --threshold 100 --ads 30 \
  --ad-days 2 --searches 1 --lost 96 --crashes 0 --list-searches
check renewals-in-skipped-shards --lost 0 --late 0 --repeated 0 --crashes 0 --days 10 --servers 1 \
  --disk 20 --reserve 0 --ads 10 --surge 1 --ad-days 2 --period 2 --renewals 100 --sales 0 \
  --searches 2 --list-searches --fresh 1
check all-reserve --lost 0 --late 0 --repeated 0 --crashes 0 --days 4 --servers 2 --disk 100 \
  --reserve 100 --ads 10 --ad-days 1 --searches 1 --list-servers

check help --help
check help -h

# These ads wait for room, so the figures depend on the line's rules.
check fresh-full-disks --days 15 --ads 60 --ad-days 4 --period 3 --servers 2 --capacity 100 \
  --renewals 0 --disk 150 --list-servers --fresh 2

# A season's lapsed and pending changes, on a network so bad that most messages are lost.
"$PROGRAM" --lost 90 > report
grep -qx 'lapsed        228 edits, 720 renewals, 924 sales' report
grep -qx 'pending       70 edits, 15 renewals, 165 sales' report
