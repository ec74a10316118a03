#!/bin/sh
# Runs the example in README.md just as it's shown, and expects the story that's shown below it.
set -eu
readme=$(dirname "$0")/../README.md

# The lines of the fenced block in this language.
block() {
  awk -v opening="\`\`\`$1" '/^```/ { inside = $0 == opening; next } inside' "$readme"
}

mkdir tmp
ln -s "$PROGRAM" tmp/main
block sh > example.sh
block text > expected

code=0
sh example.sh > out || code=$?
diff expected out
test "$code" = 1
