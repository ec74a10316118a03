# Reviews

## 2027-01-08, at b06540f

### What I tried
- README.md's three stories and its two soak sweeps, which all match, and most of the cases
  under "Where the proofs stop".
- 12,000 random small inputs through the built program, with soaks, `max_absent`, outages, crashes and
  bad networks. None panicked or hung, or gave a retreat no reason. No wave passed or ran out of time in
  its soak, each timeout with no controller crash came at the right poll, and each refused fleet really
  had no first wave, by brute force.
- Soaks of up to two days, faults that start late in one, and up to 40 scarce kinds at once.
- Files that are empty or cut short, repeated keys, odd names and odd values of `soak_seconds`.
- 1,000 servers with `run`, and 10,000 with `plan`, which each took under a second.

### Bug: a long soak turns back a sound release when many kinds are scarce
The input has no faults, no usual failures and no trouble. This writes it, with 20 kinds:

    python3 -c 'import json
    kinds = [f"k{i}" for i in range(20)]
    print(json.dumps({"release": "4.1",
      "policy": {"max_wave": 1, "patience_seconds": 300, "soak_seconds": 14400},
      "clients": [{"name": k, "evidence": 100} for k in kinds],
      "servers": [{"name": "a", "traffic": {k: 4 for k in kinds}},
                  {"name": "b", "traffic": {k: 50 for k in kinds}}]}))' > tmp/scarce.json
    tmp/main sweep tmp/scarce.json examples/sound.json
    tmp/main run tmp/scarce.json examples/sound.json

**The right answer** is that it finishes about as often as it does without the soak, which is 99 runs of
100. No request fails, and steering gets each kind its 100 successes within one patience, while a wave
may count those of the last 605 seconds. So this isn't the kind in NOTES.md's open question that "can't
get its evidence in that time". "Let each wave soak" says that evidence gathers and traffic is
steered in a soak.

**The program** retreats in wave 1 in 78 runs of 100. Seed 1 exits with 1, though each kind has had about
2,500 successes in the wave:

    4:05:05  Wave 1 is out of time, so the controller retreats.
    RETREATED in wave 1: every server runs 4.1.
    - k14 had 99 of the 100 successes that it needs. Its requests from before 3:55:00 were too old to count.

With 12 kinds it retreats in 37 runs of 100, against none without the soak. With a soak of 600, both
fleets always finish. It happens at the default patience too: with 20 kinds, rates of 1 and 8 and a soak
of 86400, it retreats in 6 runs of 20, against none without the soak.

### For the owner to decide
These all follow README.md or NOTES.md, but could hurt a user. Unless it says otherwise, each has servers
`a` and `b` with 600 `web` requests a minute each, `evidence` 10 and `max_wave` 1.

1. **Clear harm in a long soak's recent requests causes no retreat for harm.** With a soak of 86400 and
   5% of `web` failing after 72000 s, the release stays for 4.5 hours more. At the soak's end the wave is
   held for the rest of its patience, and is "out of time" at 24:30:05, with 1,783/36,238 recent failures
   against 0/35,762. Is that within "A soak never puts off a retreat for harm"?
2. **A release that fails every request stays for the whole soak if there's nothing to compare with.**
   With a soak of 86400, 100% of `web` failing and `b` dead from second 6, the retreat comes at 24:30:05,
   after 881,818 failures. Without the soak it comes at 0:30:05.
3. **A wave can soak with none of a kind's traffic.** Steering stops once a kind has its evidence. Set
   tartu-1's `notary` rate to 0 in examples/soaking-fleet.json, and examples/breaks-notaries-later.json
   passes wave 1 in 100 runs of 100. It's turned back in wave 2.
4. **A kind that needs no evidence can fail every request, and the run finishes.** Give `a` 60 `web` and
   60 `bot`, with `evidence` 0 and 100% failing. It's FINISHED, even with a soak of 3000.
5. **A run can finish just after the release crashes a server.** With every `web` request crashing its
   server after 17 s, `a` crashes at 0:00:23, and the run is FINISHED at 0:00:25.
6. **A server that has just died still counts as alive.** If `b` dies at second 2, wave 1 takes `a`, the
   only living server. With a third server and `max_absent` 1, if `b` dies at second 3, wave 2 takes it
   and the run is STRANDED.
7. **A soak doesn't help a kind that's too slow for its patience,** which is NOTES.md's open question.
   With 6 requests a minute on each server, `evidence` 100, a patience of 300 and a soak of 7200, a sound
   release is turned back after 777 successes.
8. **The controller's short crashes add up over a long soak.** On examples/fleet.json with a soak of
   172800 and `crashes` of 1 an hour for up to 90 s, a sound release was turned back in 5 runs of 5.
