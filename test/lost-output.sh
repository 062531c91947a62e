#!/bin/sh
# The built program exits with 3 when its report or its help can't be written.
set -eu

if [ ! -c /dev/full ]; then
  echo "there's no /dev/full" > "$SKIP_FILE"
  exit 0
fi

check() {
  code=0
  "$PROGRAM" "$@" 2> errors || code=$?
  [ "$code" -eq 3 ]
  grep -q '^classifieds: output was lost: ' errors
}

for arguments in "--days 1" --help -h; do
  check $arguments > /dev/full
  check $arguments >&-
done
