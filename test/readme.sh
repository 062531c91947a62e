#!/bin/sh
# The example in README.md prints the report that's shown there.
set -eu

block() {
  sed -n "/^\`\`\`$1\$/,/^\`\`\`\$/p" "$(dirname "$0")/../README.md" | grep -v '^```'
}

block text > expected
"$PROGRAM" $(block sh | sed -n 's|^tmp/main ||p') > report
diff expected report
