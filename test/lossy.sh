#!/bin/sh
# With most messages lost, searches take hours, and ads move and are renewed while they run. With
# seeds 2, 4, 5 and 19, a search would miss an ad if an old copy's expiry hid it.
set -eu

for seed in 2 3 4 5 9 19; do
  "$PROGRAM" --seed "$seed" --days 10 --ads 300 --ad-days 1 --period 1 --capacity 30 \
    --threshold 90 --renewals 90 --sales 10 --searches 50 --lost 85 --crashes 0 > report
  grep -q '^Audit: every search, move and drop kept the rules.$' report
done
