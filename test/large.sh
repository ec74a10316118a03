#!/bin/sh
# Rolls a release out to 1,000 servers and 50 client kinds, in bad weather.
set -eu

awk 'BEGIN {
  printf "{\"release\": \"1\", \"policy\": {\"max_wave\": 100}, \"clients\": ["
  for (k = 0; k < 50; k++) printf "%s{\"name\": \"k%d\", \"evidence\": 100}", k ? "," : "", k
  printf "], \"servers\": ["
  for (s = 0; s < 1000; s++) {
    printf "%s{\"name\": \"s%d\", \"traffic\": {", s ? "," : "", s
    for (i = 0; i < 10; i++) printf "%s\"k%d\": %d", i ? "," : "", (s + 3 * i) % 50, 1 + (s + i) % 20
    printf "}}"
  }
  print "]}"
}' > fleet.json
echo '{"network": {"loss_percent": 10, "repeat_percent": 10, "max_delay_seconds": 5}}' > trouble.json
echo '{"name": "2"}' > sound.json
echo '{"name": "2", "faults": [{"client": "k49", "percent": 30}]}' > broken.json

"$PROGRAM" run fleet.json sound.json --trouble trouble.json > out
grep -q '^FINISHED' out

code=0
"$PROGRAM" run fleet.json broken.json --trouble trouble.json > out || code=$?
test "$code" = 1
grep -q '^RETREATED in wave 1:' out
grep -q '^- k49 failed' out

# The waves go around three dead servers.
sed 's/"max_wave": 100/&, "max_absent": 20/' fleet.json > lenient.json
dead='{"node": "s0", "at_second": 0}, {"node": "s500", "at_second": 0}, {"node": "s999", "at_second": 0}'
sed "s/}\$/, \"outages\": [$dead]}/" trouble.json > dead.json
code=0
"$PROGRAM" run lenient.json sound.json --trouble dead.json > out || code=$?
test "$code" = 4
grep -qx 'PARTIAL: every server runs 2 except s0, s500, s999, left on 1.' out

# Each wave soaks for so long that it has to pass on its recent requests.
sed 's/"max_wave": 100/&, "patience_seconds": 200, "soak_seconds": 420/' fleet.json > soaking.json
"$PROGRAM" run soaking.json sound.json --trouble trouble.json > out
grep -q '^FINISHED' out
test "$(grep -c ' soaks until ' out)" = "$(grep -c ' passes\.$' out)"
