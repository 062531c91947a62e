#!/bin/sh
# Each of 200 servers crashes every day while ads move, and every search is answered within a day.
set -eu

timeout 90 "$PROGRAM" --servers 200 --capacity 20 --crashes 100 --days 60 \
  --lost 0 --late 0 --repeated 0 --list-searches > report
grep -q '^Audit: every search, move and drop kept the rules.$' report
awk '/^search time/ { is_prompt = $NF == "h" && $(NF - 1) < 24 } END { exit !is_prompt }' report

# Only the last day's searches may still be waiting.
awk '/^Each search/ { rows = 1 } /^$/ { rows = 0 } rows && $NF == "-" && $1 < 59 { exit 1 }' report
