# Reviews

## 2027-01-08, at b06540f

### What I tried
- README.md's three stories and its two soak sweeps, which all match, and most of the cases
  under "Where the proofs stop".
- 12,000 random small inputs through the built program, with soaks, `max_absent`, outages, crashes and
  bad networks. None panicked or hung, or gave a retreat no reason. No wave passed or ran out of time in
  its soak, each timeout with no controller crash came at the right poll, and each refused fleet really
  had no first wave, by brute force.
- Soaks of up to two days, faults that start late in one, and up to 40 scarce kinds at once.
- Files that are empty or cut short, repeated keys, odd names and odd values of `soak_seconds`.
- 1,000 servers with `run`, and 10,000 with `plan`, which each took under a second.

### Bug: a long soak turns back a sound release when many kinds are scarce
The input has no faults, no usual failures and no trouble. This writes it, with 20 kinds:

    python3 -c 'import json
    kinds = [f"k{i}" for i in range(20)]
    print(json.dumps({"release": "4.1",
      "policy": {"max_wave": 1, "patience_seconds": 300, "soak_seconds": 14400},
      "clients": [{"name": k, "evidence": 100} for k in kinds],
      "servers": [{"name": "a", "traffic": {k: 4 for k in kinds}},
                  {"name": "b", "traffic": {k: 50 for k in kinds}}]}))' > tmp/scarce.json
    tmp/main sweep tmp/scarce.json examples/sound.json
    tmp/main run tmp/scarce.json examples/sound.json

**The right answer** is that it finishes about as often as it does without the soak, which is 99 runs of
100. No request fails, and steering gets each kind its 100 successes within one patience, while a wave
may count those of the last 605 seconds. So this isn't the kind in NOTES.md's open question that "can't
get its evidence in that time". "Let each wave soak" says that evidence gathers and traffic is
steered in a soak.

**The program** retreats in wave 1 in 78 runs of 100. Seed 1 exits with 1, though each kind has had about
2,500 successes in the wave:

    4:05:05  Wave 1 is out of time, so the controller retreats.
    RETREATED in wave 1: every server runs 4.1.
    - k14 had 99 of the 100 successes that it needs. Its requests from before 3:55:00 were too old to count.

With 12 kinds it retreats in 37 runs of 100, against none without the soak. With a soak of 600, both
fleets always finish. It happens at the default patience too: with 20 kinds, rates of 1 and 8 and a soak
of 86400, it retreats in 6 runs of 20, against none without the soak.

### For the owner to decide
These all follow README.md or NOTES.md, but could hurt a user. Unless it says otherwise, each has servers
`a` and `b` with 600 `web` requests a minute each, `evidence` 10 and `max_wave` 1.

1. **Clear harm in a long soak's recent requests causes no retreat for harm.** With a soak of 86400 and
   5% of `web` failing after 72000 s, the release stays for 4.5 hours more. At the soak's end the wave is
   held for the rest of its patience, and is "out of time" at 24:30:05, with 1,783/36,238 recent failures
   against 0/35,762. Is that within "A soak never puts off a retreat for harm"?
2. **A release that fails every request stays for the whole soak if there's nothing to compare with.**
   With a soak of 86400, 100% of `web` failing and `b` dead from second 6, the retreat comes at 24:30:05,
   after 881,818 failures. Without the soak it comes at 0:30:05.
3. **A wave can soak with none of a kind's traffic.** Steering stops once a kind has its evidence. Set
   tartu-1's `notary` rate to 0 in examples/soaking-fleet.json, and examples/breaks-notaries-later.json
   passes wave 1 in 100 runs of 100. It's turned back in wave 2.
4. **A kind that needs no evidence can fail every request, and the run finishes.** Give `a` 60 `web` and
   60 `bot`, with `evidence` 0 and 100% failing. It's FINISHED, even with a soak of 3000.
5. **A run can finish just after the release crashes a server.** With every `web` request crashing its
   server after 17 s, `a` crashes at 0:00:23, and the run is FINISHED at 0:00:25.
6. **A server that has just died still counts as alive.** If `b` dies at second 2, wave 1 takes `a`, the
   only living server. With a third server and `max_absent` 1, if `b` dies at second 3, wave 2 takes it
   and the run is STRANDED.
7. **A soak doesn't help a kind that's too slow for its patience,** which is NOTES.md's open question.
   With 6 requests a minute on each server, `evidence` 100, a patience of 300 and a soak of 7200, a sound
   release is turned back after 777 successes.
8. **The controller's short crashes add up over a long soak.** On examples/fleet.json with a soak of
   172800 and `crashes` of 1 an hour for up to 90 s, a sound release was turned back in 5 runs of 5.

## 2027-01-08, at e132940

The code is as it was for the review above, whose bug is still open. This one looks elsewhere: at the
search for a first wave, steering, the wait for leftovers and the command line.

### What I tried
- About 10,000 random fleets through the built program, each with and without `max_absent`, in calm and
  in trouble. In calm, the two stories matched each other and `plan`. No wave was too large or took a
  server twice, no sound release was said to do harm, and downtime was never blamed without any. On a
  calm network, no healthy server was blamed. `sweep` agreed with `run` on the fifth that I compared.
- Each of the example's servers dead in turn, a dead router, overlapping outages, 1,000 dead servers of
  2,000, 10,000 outages, and 10,000 waves of one server.
- 21 fleets of up to 1,000 servers and 100 kinds, most with a tight `max_wave`.
- Odd percentages and options, and files that are swapped, doubled, linked or piped.

### Bug 1: with `max_absent`, a roll call that can't find a first wave takes minutes, not seconds
One canary serves all 30 kinds, and each of 300 other servers serves 6. The canary is dead, and the
nodes crash as often as in examples/storm.json:

    python3 -c 'import json, random
    r = random.Random(1)
    kinds = [f"k{i}" for i in range(30)]
    print(json.dumps({"release": "4.1", "policy": {"max_wave": 5, "max_absent": 10},
      "clients": [{"name": k, "evidence": 100} for k in kinds],
      "servers": [{"name": "canary", "traffic": {k: 5 for k in kinds}}]
        + [{"name": f"s{i}", "traffic": {k: 10 for k in r.sample(kinds, 6)}} for i in range(300)]}))' > tmp/canary.json
    echo '{"outages": [{"node": "canary", "at_second": 0}],
      "crashes": {"per_hour": 1, "max_seconds": 90}}' > tmp/shaky.json
    time tmp/main run tmp/canary.json examples/sound.json --trouble tmp/shaky.json

**The right answer** is "No safe first wave is left without canary.", in seconds. Without `crashes`, the
program gives that in 8 seconds, and having more servers down can't make a first wave possible. README.md
says that 1,000 servers take a second or two, and with the canary alive this fleet finishes in 2.

**The program** gives the same answer after 6 minutes and 11 seconds, and prints nothing meanwhile. With
50 kinds, 200 servers of 10 kinds each and a `max_wave` of 6, I stopped it after 18 minutes, against 78
seconds without `crashes`. `plan` answers at once for that fleet, so it gives no warning.

### Bug 2: a kind that usually fails isn't steered when it's scarce, so a sound release is turned back
It takes a usual failure rate of about 70% or more to change an outcome.

    echo '{"release": "4.1", "policy": {"max_wave": 1, "tolerance_percent": 10},
      "clients": [{"name": "w", "evidence": 100, "usual_failure_percent": 80}],
      "servers": [{"name": "a", "traffic": {"w": 14}}, {"name": "b", "traffic": {"w": 600}}]}' > tmp/flaky.json
    tmp/main sweep tmp/flaky.json examples/sound.json

**The right answer** is to steer `w` and finish. By NOTES.md, a kind is scarce if the wave "wouldn't get
its evidence in a quarter of the patience", and evidence is successes. Here `a` gets about 21 of its 100
in that time. With less traffic, 13 a minute on `a`, all 100 runs finish.

**The program** retreats in 93 runs of 100. Seed 1 never steers, and ends with "w had 66 of the 100
successes that it needs."

### Bug 3, minor: on a slow network, the story calls a plentiful kind scarce

    echo '{"network": {"max_delay_seconds": 4}}' > tmp/slow.json
    tmp/main run examples/fleet.json examples/sound.json --trouble tmp/slow.json

**The right answer** has no steering of `id-card` in wave 2, as on a calm network. That wave's servers get
150 of its requests a minute, so 1,125 in a quarter of the patience, and it needs 500. The unchanged
servers get far more, and none is down. So by NOTES.md it isn't scarce.

**The program** prints "0:11:50  id-card is scarce, so 7% of it is steered to viljandi-1." With
examples/storm.json, wave 2 calls it scarce for 35 of the first 100 seeds.

### For the owner to decide
These follow README.md or NOTES.md, or neither rules them out. The first three have servers `a`, `b` and
`c` with 600 `w` requests a minute each, `evidence` 10, `max_wave` 1, `max_absent` 1, and `c` down from
second 0.

1. **A release that's well over the tolerance in the wait for leftovers ends as PARTIAL, with no warning.**
   With 5% of `w` failing after 60 s, all 100 runs do. In seed 1, 2,654 of 54,466 requests fail. The
   carried baseline is only 0/70, so no number of new requests makes that clear harm.
2. **A wait can end on word that's hours old.** Take the controller down at 1821 for 28800 s, bring `c`
   back at 2000, and let every `w` request crash its server after 3600 s. The run is PARTIAL at 8:30:25,
   at the controller's first poll, after 3,603 crashes that it never asked about. `c` has been back for
   eight hours. The outage has to begin just before the wait's last poll.
3. **PARTIAL says nothing of upgraded servers that died in the wait.** If `a` and `b` die for good at
   second 100, it's still "every server runs 4.2 except c", though no server is alive.
4. **A busy new server hides an earlier one that fails every request.** Give `a` 60 `w` and 6 `n`, `b`
   12000 `w`, and `c` 12000 `w` and 600 `n`, with `evidence` 10 and 20, `max_wave` 1, and all of `w` failing
   after 200 s. Wave 2 passes on 152/36,094 failures, marked "ok". Those are all of `a`'s `w` requests
   for two and a half minutes. The run is FINISHED.
5. **A search that gives up is reported as "No safe first wave is left".** That's what bug 1's fleet of 50
   kinds says, where `plan` on a fleet of that shape with no canary says that "there may be one".
6. **A long patience makes a soak costly in memory.** 200 servers of 10 kinds each, with a patience and a
   soak of 86400, took 3 GB in wave 1, though that wave never got old enough to need its earlier reports.
7. **A second `--trouble` silently replaces the first.** With examples/lost-server.json and then
   examples/storm.json, the run finishes. With the first alone, it's stranded.
