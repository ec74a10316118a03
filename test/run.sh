#!/bin/sh
# Tests the output and exit codes of the built program, $PROGRAM, on the files in examples/.
set -eu
examples=$(dirname "$0")/../examples

# Runs the program, saves what it prints in the file out, and checks its exit code.
expect_exit() {
  expected_code=$1
  shift
  code=0
  "$PROGRAM" "$@" > out 2>&1 || code=$?
  if [ "$code" != "$expected_code" ]; then
    echo "$*: expected exit code $expected_code, but got $code: $(cat out)"
    exit 1
  fi
}

expect_text() {
  grep -qF -- "$1" out || { echo "expected '$1', but got: $(cat out)"; exit 1; }
}

expect_exit 0 --help
expect_text usage

expect_exit 2 plan missing
expect_text 'no such file or folder'

expect_exit 0 plan "$examples/fleet.json"
expect_text notary

expect_exit 0 run "$examples/fleet.json" "$examples/sound.json" --trouble "$examples/storm.json"
expect_text 'FINISHED: every server runs 4.2.'

expect_exit 1 run "$examples/fleet.json" "$examples/breaks-notaries.json"
expect_text '- notary failed'

expect_exit 1 run "$examples/fleet.json" "$examples/slow-leak.json"
expect_text '- e-resident crashed narva-1 on 4.2.'

expect_exit 3 run "$examples/fleet.json" "$examples/sound.json" --trouble "$examples/lost-server.json"
expect_text 'narva-1 may still have 4.2'

expect_exit 4 run "$examples/lenient-fleet.json" "$examples/sound.json" --trouble "$examples/dead-server.json"
expect_text 'PARTIAL: every server runs 4.2 except narva-1, left on 4.1.'

expect_exit 1 run "$examples/soaking-fleet.json" "$examples/breaks-notaries-later.json"
expect_text '0:00:10  Wave 1 soaks until 0:50:10.'
expect_text 'RETREATED in wave 1: every server runs 4.1.'
expect_text '- notary failed'

# No seed lets the rare fault past the first wave.
expect_exit 0 sweep "$examples/fleet.json" "$examples/breaks-notaries.json" --trouble "$examples/storm.json"
grep -Eq '^retreated +1 +100 ' out || { cat out; exit 1; }
