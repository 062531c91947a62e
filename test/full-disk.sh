#!/bin/sh
# The built program exits with 3 when its report can't be written.
set -eu

if [ ! -c /dev/full ]; then
  echo "there's no /dev/full" > "$SKIP_FILE"
  exit 0
fi

code=0
"$PROGRAM" --days 1 > /dev/full 2> errors || code=$?
[ "$code" -eq 3 ]
grep -q '^classifieds: output was lost: ' errors
