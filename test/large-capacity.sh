#!/bin/sh
# The disks are the only limit in these runs, so a larger capacity mustn't bring more work.
set -eu

messages() {
  timeout 120 "$PROGRAM" --servers 50 --reserve 25 "$@" > report
  sed -n 's/^messages  *\([0-9,]*\) sent.*/\1/p' report | tr -d ,
}

# Takes the most messages that the smaller capacity may send, that capacity, and the other options.
# The larger capacity may send at most twice as many as the smaller one did.
check() {
  most=$1
  capacity=$2
  shift 2
  smaller=$(messages "$@" --capacity "$capacity")
  larger=$(messages "$@" --capacity 100000)
  echo "$*: $smaller messages, and $larger with the larger capacity"
  [ "$smaller" -le "$most" ]
  [ "$larger" -le $((2 * smaller)) ]
}

check 1943220 200 --disk 50
check 13423478 2000 --disk 500 --ads 4000
