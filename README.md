# Evidence Before Each Wave

A new release can break one rare kind of client while the overall results look fine. This program,
`waves`, simulates a rollout that guards against that. The release goes to a few servers at a time,
and each wave needs enough fresh evidence from every kind of client before the next can begin. You
describe your servers and make up a release with hidden faults. The program tells you whether the
rollout finishes or retreats, and why.

## An example

Run `stet build`, and then paste this into a shell. It describes three servers, with their requests a
minute, and a release that fails 60% of the notaries' requests.

```sh
cat > tmp/fleet.json <<'EOF'
{
  "release": "4.1",
  "policy": {"max_wave": 2},
  "clients": [{"name": "smart-id", "evidence": 500}, {"name": "notary", "evidence": 50}],
  "servers": [
    {"name": "tallinn", "traffic": {"smart-id": 900, "notary": 12}},
    {"name": "tartu", "traffic": {"smart-id": 500, "notary": 1}},
    {"name": "narva", "traffic": {"smart-id": 200}}
  ]
}
EOF
echo '{"name": "4.2", "faults": [{"client": "notary", "percent": 60}]}' > tmp/release.json
tmp/main run tmp/fleet.json tmp/release.json
```

Only 1.5% of the new release's requests fail, but it's turned back in the first wave:

```text
0:00:05  Wave 1 of 3 begins on tartu.
0:00:10  notary is scarce, so 50% of it is steered to tartu.
0:01:40  Wave 1 does harm, so the controller retreats.
         client    successes  needed  failed on 4.2   failed on 4.1
         smart-id        758     500   0/758 (0.0%)  0/1,638 (0.0%)  ok
         notary            1      50  12/13 (92.3%)     0/13 (0.0%)  CLEARLY FAILS MORE
0:01:45  Every upgraded server confirms that it's back on 4.1.

What really happened, which the controller can't see:
client       failed on 4.2   failed on 4.1  unanswered  hidden faults
smart-id      0/799 (0.0%)  0/2,027 (0.0%)           0  -
notary       12/13 (92.3%)     0/16 (0.0%)           0  60% fail
all clients  12/812 (1.5%)  0/2,043 (0.0%)           0
Of 151 messages, the network lost 0 and repeated 0.

RETREATED in wave 1: every server runs 4.1.
- notary failed 12/13 (92.3%) of its requests on 4.2, against 0/13 (0.0%) on 4.1.
```

The same files always give the same story, unless you choose another `--seed`. `run` exits with 0 if
the rollout finished, and 1 if it retreated. It exits with 3 if it's *stranded*, because some server
never confirmed the retreat, and 4 if it's *partial*, because servers that were down were left on the old
release. Every command exits with 2 for input that it can't use.

You can also add crashes and a bad network with `--trouble`. `plan` shows the waves for when no server is
down, and `sweep` counts the outcomes of many seeds. These use the larger fleet in examples/:

    tmp/main run examples/fleet.json examples/sound.json --trouble examples/storm.json --seed 2
    tmp/main plan examples/fleet.json
    tmp/main sweep examples/fleet.json examples/slow-leak.json --runs 50

## How a rollout works

A controller runs the rollout. Every 5 seconds it makes a *poll*: it decides what to do, tells each
server which release to run, and asks it for a report of its successes and failures. A server is *old*
until a wave takes it. A report is *fresh* for `fresh_seconds`, and with `max_absent`, a server that
has no fresh report is *absent*.

A client kind is *required* if its `evidence` is above 0. The controller first *calls the roll*, to hear
from an old server of each required kind. A wave then passes once each required kind has had its
evidence, and fails no more than on the old servers, give or take the tolerance. A router steers scarce
kinds toward the wave to speed that up.

The controller retreats, and takes back every wave, if it sees *harm*. That means that a request
crashed a server on the new release, or that a kind clearly fails more than is tolerated. It also
retreats if a wave outlasts its *patience*, or if the controller itself is down for longer than that in
one wave. NOTES.md has the finer rules.

To read the code, start with src/world.stet, which runs the controller, the servers and the router
against each other. src/gate.stet says when a wave passes.

## The files

The files are JSON, and examples/ has some of each. Defaults are in parentheses, and a percentage can
have two decimal places.

| File | Field | Meaning |
|-|-|-|
| fleet | `release` | What the servers run now |
| | `clients` | Each has a `name`, the `evidence` (successful requests) that every wave needs, and a `usual_failure_percent` (0) on any release, which steering allows for |
| | `servers` | Each has a `name`, and `traffic` in requests a minute by client kind. It can serve only the kinds that it lists, even at 0 |
| | `policy.max_wave` | The most servers in a wave |
| | `policy.tolerance_percent` (1) | How many points more often a kind may fail on the new release |
| | `policy.patience_seconds` (1800) | How long a wave may wait for its evidence. It also limits the roll call, each wait for absent servers, and the controller's downtime in a wave |
| | `policy.fresh_seconds` (60) | How long a report shows that its server is alive |
| | `policy.max_absent` (none) | How many old servers may be absent while a wave begins or passes, from 0. Each wave is then picked from the servers that are present. Without it, the waves are fixed at the start |
| | `policy.soak_seconds` (0) | How long each wave *soaks*, which is to run the release before it may pass. It goes by the clock, from the poll by which all of the wave's servers have reported the new release |
| release | `name` | The new release, which is all that the controller is told |
| | `faults` (none) | Each hits a `percent` of one `client` kind's requests, with an `effect` of `"error"` (the default) or `"crash"`, starting `after_seconds` (0) from the install |
| trouble | `network` | `loss_percent` (0), `repeat_percent` (0), `max_delay_seconds` (1), and `late_percent` (0) of messages that take up to `max_late_seconds` (300) |
| | `crashes` | Each node crashes `per_hour` (0) times, for up to `max_seconds` (60) |
| | `outages` (none) | Each takes a `node` (a server, `"router"` or `"controller"`) down `at_second`, for `seconds`. Without `seconds`, a server or the router never comes back |
| | `failed_install_percent` (0) | How often an attempt to change a server's release fails |

## What is proved

These hold in every run, whatever crashes and whatever the network loses, repeats or delays. The claims
are in src/guarantees.stet, and on World, Controller and Server.

- **A wave passes only on enough real successes** of each required kind, in that wave and on exactly the
  new release. They come from its own servers, or from those of earlier waves if none of its own serves
  the kind. No wave is skipped, and no server runs ahead of its wave.
- **The counts that it passes on are exact.** Each is what a server had served when it made that report,
  less what a crash had wiped. Repeats and silence add nothing.
- **It passes only within the tolerance,** against enough real requests on each required kind's old
  servers. After wave 1, if those are all upgraded or absent, the old requests of the earlier waves
  stand in. The usual failure rate never helps a wave pass.
- **Its evidence is recent.** Each upgraded server has sent a fresh report of the new release, and there
  are enough successes no older than twice the patience, plus one poll. If a soak makes a wave last
  longer than that, it also has to pass the comparison on those *recent* requests alone.
- **It soaks in full.** Each of its servers reported the new release at least `soak_seconds` before it
  passed. A soak's end never moves, and until then the wave uses no patience and can't run out of time.
- **Harm doesn't wait.** The controller retreats at the first poll at which a wave's counts show harm, or
  its recent counts alone do, even in a soak. Each report has just the crashes that requests have caused
  on its server. Once the controller hears of one on the new release, no wave passes, and its next
  decision on a wave is to retreat.
- **Wave 1 leaves each required kind an old server,** which really sent a fresh report before the wave
  began, and again before it passed. That the wave leaves one is checked each time that waves are
  picked, and the program stops if it doesn't.
- **With `max_absent`, no wave takes an absent server,** and none begins or passes while more old servers
  than that are absent. The controller waits between waves only while all of the old servers are absent.
- **The outcome is true.** Every server has the new release if the run finished, and the old one if it
  retreated. A partial run leaves from 1 to `max_absent` servers on the old release, and a stranded
  run's controller lists each that may have the new one. No crash or late message undoes a finish or a
  retreat, and no server obeys an order from an earlier wave.
- **There's no needless wait.** Without `max_absent`, wave 1 begins as soon as the roll call is answered.
  A wave passes at the first poll at which it meets these rules, unless the controller retreats for harm
  or its own downtime. Outside a soak, each undecided poll uses up some patience.

## What is only tested

An audit keeps its own books of each request, report and crash, and checks every decision against them.
It runs on over 6,000 random rollouts, with up to 14 servers and 5 kinds. It and the other tests are all
that cover these:

- Every run ends without a panic, sound releases finish, and a wave gets just its patience.
- The right things count as harm, in a wave or in a wait for absent servers, and no recent request is
  needlessly left out.
- The waves are well chosen, and a kind's last old server goes after all the others. With `max_absent`,
  wave 1 begins as soon as it can, and a hopeless roll call is quick.
- Scarce traffic is steered, and the router goes around absent servers.
- The controller retreats for its downtime just when it should, and blames the right servers and kinds.
  A server that keeps crashing still retreats, and a stranded run names none whose confirmation came.
- The simulation follows the files, with a poll every 5 seconds and nothing done by a node that's down.
  The story that's printed says what happened.

## Limits

Some bad releases get through, or stay for longer than you'd like.

- Evidence is a sample, so it can miss a fault that's rare or starts after the last wave. One that's just
  over the tolerance may pass some waves, and bad luck can turn back a sound release. `sweep` shows how
  often.
- Failures that may be chance only hold a wave, as do those of a kind whose old servers report but get
  too few requests. The release can then stay until the soak and the patience run out.
- If a kind loses its old servers, its harm may be judged against its `usual_failure_percent`. A figure
  that's too high hides harm, and one that's too low can turn back a sound release.
- Failures are added up over all of the upgraded servers, so a busy one can hide a quiet one that fails
  every request.
- The controller misses the requests since a server's last report, and a crash wipes all of those but
  its cause. So the last wave can pass just after the release has crashed a server.
- A kind that isn't required can fail every request unnoticed, if wave 1 takes all of its servers.
- A soak goes by the clock, even while a server is down, and the evidence can come from before a fault
  began. So make it well longer than a fault takes to show.
- A wait for absent servers compares the last wave's whole counts with the waves before. If those had
  few old requests, a bad release can end as partial. The wait can also end on word that's hours old, if
  the controller was down, and it says nothing of upgraded servers that died meanwhile.

The controller's knowledge can be out of date.

- A server that dies counts as alive while its report is fresh. So wave 1 can take a kind's only living
  server. With `max_absent`, a wave can take a dead one, and the run may end stranded.
- A fresh report can hold requests as old as twice the patience, plus one poll. After wave 1, the old
  servers' reports needn't be fresh, and counts from earlier waves are as old as those waves.

Some sound releases are held up or turned back.

- A soak doesn't help a kind that's too slow for the patience, since older successes stop counting. The
  controller's short crashes also add up over a long soak.
- Steering gives the wave and the old servers the same share, so it can't make up for usual
  failures in a wave that already gets over half of a kind.
- The search for a first wave can give up, which `max_absent` reports as "No safe first wave is left",
  though there may be one. A search that gave up stands for no other, so it runs again for each new set
  of absent servers, and can take a minute each time.

The program has some rough edges too.

- Every second and request is simulated. 1,000 servers take a second or two, 10,000 in waves of 100 take
  five minutes, and a week's outage of examples/fleet.json takes 3 seconds.
- Soaks are costly. 1,000 servers in 15 waves that soak for 3,000 seconds take 45 seconds and 450 MB,
  and 200 servers take 3 GB if the soak and the patience are both a day.
- On a slow network, a plentiful kind can be called scarce while only some of a wave's servers have
  reported.
- A second `--trouble` silently replaces the first.
