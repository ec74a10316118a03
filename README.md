# Evidence Before Each Wave

`waves` simulates a release that goes out to servers in waves, and advances only on enough fresh
evidence from every kind of client. A controller picks small waves, has a router steer scarce kinds
of traffic toward them, and compares their failures with those of the unchanged servers. Nodes
crash, and the network loses, repeats and delays messages. The rollout finishes or retreats, and
says why.

## Running it

    stet build
    tmp/main plan examples/fleet.json
    tmp/main run examples/fleet.json examples/breaks-notaries.json
    tmp/main run examples/fleet.json examples/sound.json --trouble examples/storm.json --seed 2
    tmp/main sweep examples/fleet.json examples/slow-leak.json --runs 50

`plan` shows the waves, `run` tells the story of one rollout, and `sweep` counts the outcomes of
many seeds. In the first `run`, the release looks fine overall, but breaks a rare kind of client:

    0:00:05  Wave 1 of 4 begins on tartu-1, narva-1.
    0:00:10  e-resident is scarce, so 50% of it is steered to narva-1.
    0:00:10  notary is scarce, so 50% of it is steered to tartu-1.
    0:03:55  Wave 1 does harm, so the controller retreats.
             client      successes  needed   failed on 4.2     failed on 4.1
             smart-id        2,605   1,000  5/2,610 (0.2%)  50/20,340 (0.2%)  ok
             mobile-id         563     500    0/563 (0.0%)   29/6,348 (0.5%)  ok
             id-card           754     500    1/755 (0.1%)   15/3,070 (0.5%)  ok
             e-resident         87     200     0/87 (0.0%)      0/103 (0.0%)  too few successes
             notary             18     100   14/32 (43.8%)       0/45 (0.0%)  CLEARLY FAILS MORE
    0:04:00  Every upgraded server confirms that it's back on 4.1.

    What really happened, which the controller can't see:
    client         failed on 4.2      failed on 4.1  unanswered  hidden faults
    smart-id      5/2,664 (0.2%)   53/21,918 (0.2%)           0  -
    mobile-id       0/575 (0.0%)    35/6,827 (0.5%)           0  -
    id-card         1/772 (0.1%)    17/3,325 (0.5%)           0  -
    e-resident       0/89 (0.0%)       0/111 (0.0%)           0  -
    notary         14/33 (42.4%)        0/49 (0.0%)           0  40% fail
    all clients  20/4,133 (0.5%)  105/32,230 (0.3%)           0
    Of 1,213 messages, the network lost 0 and repeated 0.

    RETREATED in wave 1: every server runs 4.1.
    - notary failed 14/32 (43.8%) of its requests on 4.2, against 0/45 (0.0%) on 4.1.

With `policy.max_absent`, the waves go around servers that are down. A server is absent if the
controller has no fresh report from it. Each wave is picked as it begins, from the old servers that
are present, so `plan` only shows the waves for when nobody is absent. Here one server is down from
the start, and the tables and the steering are left out:

    tmp/main run examples/lenient-fleet.json examples/sound.json --trouble examples/dead-server.json

    0:00:00  (narva-1 crashes, and never comes back)
    0:00:05  Wave 1 begins on tartu-2, parnu-1. Absent: narva-1.
    0:11:35  Wave 1 passes.
    0:11:35  Wave 2 begins on tallinn-1, tartu-1, narva-2, viljandi-1. Absent: narva-1.
    0:20:50  Wave 2 passes.
    0:20:50  Wave 3 begins on tallinn-4, tartu-3, parnu-2. Absent: narva-1.
    0:31:15  Wave 3 passes.
    0:31:15  Wave 4 begins on tallinn-2, tallinn-3. Absent: narva-1.
    0:37:40  Wave 4 passes.
    0:37:40  Waiting for narva-1.
    1:07:40  The wait is out of time, so the controller stops.

    PARTIAL: every server runs 4.2 except narva-1, left on 4.1.

Some faults take time to show. A release that fails every notary request after 2,400 seconds finishes
in 99 runs of 100 on examples/fleet.json, because the rollout is over by then. With
`policy.soak_seconds`, each wave has to run the release for that long before it may pass. A soak of
3,000 seconds turns that release back in wave 1, in all 100 runs. Here the steering and the tables
are left out:

    tmp/main run examples/soaking-fleet.json examples/breaks-notaries-later.json

    0:00:05  Wave 1 of 4 begins on tartu-1, narva-1.
    0:00:10  Wave 1 soaks until 0:50:10.
    0:43:25  Wave 1 does harm, so the controller retreats.
    0:43:30  Every upgraded server confirms that it's back on 4.1.

    RETREATED in wave 1: every server runs 4.1.
    - notary failed 26/442 (5.9%) of its requests on 4.2, against 0/455 (0.0%) on 4.1.

A soak uses up no patience, and may be longer than it. But successes still go stale: a wave that has
lasted more than twice its patience, plus one poll, also has to pass on just the requests of that last
stretch, and clear harm in those alone is a retreat. With a soak, a scarce kind stays steered until its
wave passes.

If a required kind has too few old requests to compare with, and none of its old servers has a fresh
report, its harm is judged against its `usual_failure_percent`:

    - notary failed 12/12 (100.0%) of its requests on 4.2, against a usual 0.1%.

This trusts the fleet's figure. One that's too low could turn back a sound release, and one that's too
high could hide harm until the wave runs out of time. It never helps a wave pass.

`run` exits with 0 if the rollout finished, 1 if it retreated, 3 if it's stranded, which means that
some server's confirmation of the retreat never came, and 4 if it's partial. Every command exits with
2 for input that it can't use.

The same files and seed give the same run. Each second and each request is simulated: the examples
take a blink, 1,000 servers a second or two, and 10,000 in waves of 100 about five minutes. So a
long outage takes long to simulate: about 3 seconds for each week, with examples/fleet.json. So does
a long soak, in which the controller also keeps its recent reports: 1,000 servers in 15 waves that soak
for 3,000 seconds take about 45 seconds and 450 MB.

## The files

They're JSON, and examples/ has some of each. Defaults are in parentheses, and a percentage can have
two decimal places.

| File | Field | Meaning |
|-|-|-|
| fleet | `release` | What the servers run now |
| | `clients` | Each has a `name`, the `evidence` (successful requests) that every wave needs, and a `usual_failure_percent` (0) on any release, which steering allows for |
| | `servers` | Each has a `name`, and `traffic` in requests a minute by client kind. It can serve only the kinds that it lists, even at 0 |
| | `policy.max_wave` | The most servers in a wave |
| | `policy.tolerance_percent` (1) | How many points more often a kind may fail on the new release |
| | `policy.patience_seconds` (1800) | How long a wave may wait for its evidence. It also limits the wait to begin wave 1, each wait for absent servers, and the controller's downtime in a wave |
| | `policy.fresh_seconds` (60) | How long a report shows that its server is alive |
| | `policy.max_absent` (none) | How many old servers may be absent while a wave begins or passes, from 0. Without it, the waves are fixed and go around nobody |
| | `policy.soak_seconds` (0) | How long each wave waits before it may pass, by the clock, from the poll by which all of its servers have reported the new release |
| release | `name` | The new release, which is all that the controller is told |
| | `faults` (none) | Each hits a `percent` of one `client` kind's requests, with an `effect` of `"error"` (the default) or `"crash"`, starting `after_seconds` (0) from the install |
| trouble | `network` | `loss_percent` (0), `repeat_percent` (0), `max_delay_seconds` (1), and `late_percent` (0) of messages that take up to `max_late_seconds` (300) |
| | `crashes` | Each node crashes `per_hour` (0) times, for up to `max_seconds` (60) |
| | `outages` (none) | Each takes a `node` (a server, `"router"` or `"controller"`) down `at_second`, for `seconds`. Without `seconds`, a server or the router never comes back |
| | `failed_install_percent` (0) | How often an attempt to change a server's release fails |

## The nodes

- **The controller** (src/controller.stet) sends every server an order every 5 seconds: run this
  release, and report. It begins wave 1 only once each required kind's old server has answered. It
  saves each report and decision, so a crash costs it only time, but it retreats if it's down for
  more than the patience in one wave.
- **A server** (src/server.stet) ignores orders from earlier waves. It answers with running totals
  for this wave and the release that it really runs, and with the kinds that have ever crashed it. It
  saves them before it sends them.
- **The router** (src/router.stet) steers as it was last told, and shares the traffic of absent servers
  among the others. It stops both if it hears nothing for a minute.

src/gate.stet says when a wave passes, and src/world.stet runs the nodes against each other.

## What's proved

These hold for the nodes together, in every run, whatever crashes and whatever the network loses,
repeats or delays. They're stated in src/guarantees.stet, and on World, Controller and Server. A kind is
required if its `evidence` is above 0, and a poll is the controller's turn to decide, every 5 seconds.

- **Enough successes.** A wave passes only if its own servers really served enough successes of each
  required kind, in that wave and on exactly the new release. If none of them serves the kind, the
  servers of earlier waves stand in. No wave is skipped, and no server runs ahead of its wave.
- **Exact counts.** Each count of successes or failures on which a wave passed is exactly what its
  server had served when it made that report, less what a crash had wiped. So repeats and silence add
  nothing. A report that the controller has already seen changes no count, even after a crash.
- **The comparison.** A wave passes only if each required kind's failures on the upgraded servers are
  within the tolerance, against enough requests on the old release. Those come from the kind's old
  servers, in that wave. After wave 1, if it has none left or they're all absent, they're exactly the
  sum of its old servers' counts in the waves before. The usual failure rate never stands in for them.
- **Fresh reports.** Within `fresh_seconds` before a wave passed, each upgraded server really sent a
  report that it ran the new release.
- **Recent evidence.** A request is recent if its age is at most twice the patience, plus one poll. A
  wave passes only on enough real, recent successes. Without a soak, all of a wave's requests are
  recent. If a soak makes it last longer, it also has to pass the comparison without its older requests.
- **The soak.** At least `soak_seconds` before a wave passed, each of its servers really sent a report
  that it ran the new release. A soak starts at the first poll at which the controller holds those
  reports, and no later poll moves its end. While it soaks, a wave uses no patience and can't run out
  of time.
- **Harm doesn't wait for a soak or the patience.** If the counts of the whole wave so far show harm at a
  poll, the controller retreats at that poll, soaking or not. The same goes for the recent requests
  alone, once the wave is that old, and for a crash that it has heard of. What counts as harm, and that
  no recent request is needlessly left out, are only tested.
- **Crashes.** Each report that a server makes has every crash that a request has caused on it so
  far. Once one on the new release reaches the controller, no wave passes, and the next decision on
  a wave is to retreat for harm. Each crash that the controller knows of was really caused by that
  kind, on that server and on the new release.
- **Word from an old server.** No server gets the new release before wave 1 begins. Within
  `fresh_seconds` before it began, and again before it passed, a server of each required kind outside
  that wave really sent a report that it ran the old release.
- **Going around servers.** With `max_absent`, each server that a wave takes really sent a report
  within `fresh_seconds` before that wave began. No wave begins or passes while more than `max_absent`
  old servers are absent. The controller waits between waves only while all of the old servers are
  absent.
- **An old server.** Until the first wave has passed, each required kind has a server that really has
  the old release. This is checked each time that waves are picked, and the program stops if it fails.
- **The outcome.** If a run ends as finished, every server has the new release, and if it ends as
  retreated, the old one. No crash or late message changes that. If it's partial, from 1 to
  `max_absent` servers have the old release, and every other has the new. If it's stranded, each server
  that may have the new release is on the controller's list. A retreat is never undone, and no server
  obeys an order from an earlier wave.
- **No needless wait.** Without `max_absent`, wave 1 begins at the first poll at which the controller
  has word from the old servers. A wave passes at the first poll at which the controller's counts meet
  these rules and any soak is over, unless it retreats for harm or for its own downtime. Outside a
  soak, each poll that leaves a wave undecided uses up some of its patience, and once that's gone, the
  next poll decides it.

## Where the proofs stop

- **An old server can die after its report.** Wave 1 can begin or pass for as long as that report is
  fresh, and so it can still take a kind's only living server. Later waves ask for no such report.
- **A server can die after its report and still be picked.** With `max_absent`, it counts as present
  for as long as that report is fresh. A wave that takes it can't pass unless it comes back, and the
  run may end stranded.
- **The old server is proved only through wave 1.** That a kind's last old server goes after all the
  others is only tested.
- **A report is fresh, but the requests in it may not be.** They can be as old as twice the wave's
  patience, plus one poll, if it soaks or the controller is down. After wave 1, the unchanged servers'
  reports don't have to be fresh at all, and counts that are taken from earlier waves are as old as
  those waves.
- **A soak goes by the clock, and not by traffic.** It counts time in which a server was down, and the
  evidence can come from before a fault began. So make it well longer than the fault takes to show.
  It doesn't help a kind that's too slow for the patience, since older successes stop counting. And the
  controller's short crashes add up over a long soak, until they can turn back a sound release.
- **Not every failing release counts as harm.** Failures that may be chance just hold the wave, and so
  do those of a required kind whose old servers still report but get too few requests to show harm. The
  release can then stay until the soak and the patience have both run out.
- **A busy new server can hide an earlier one.** A kind's failures are added up over all of the upgraded
  servers, so a wave can pass while a quiet one fails every request.
- **The wait for absent servers sees less.** It goes by the last wave's whole counts, against the waves
  before. If those had few old requests, a release that's well over the tolerance can end as partial,
  with no warning. If the controller is down as the wait ends, it can stop on word that's hours old. And
  a partial run says nothing of upgraded servers that died in the wait.
- **The controller doesn't see every failure.** It misses the requests since the last report that it
  got. A server's crash wipes the successes and the failures since its last report, apart from a
  request that caused the crash.
- **A crash can go unheard before the finish.** The last wave can pass on a report that a server made
  just before the release crashed it.
- **A kind that needs no evidence has only the rules on counts, harm and crashes.** If wave 1 takes all
  of its servers, a release that fails every one of its requests can finish.
- **Nothing proves that a run ends, that a sound release finishes, or that the program never panics.**

src/boundaries.tests runs the cases above of servers that die after their reports, an unheard crash
and a kind that needs no evidence.

## Other limits

- A route gives the wave and the unchanged servers the same share, so it can't make up for usual
  failures in a wave that already gets over half of a kind.
- On a slow network, a plentiful kind can be called scarce and steered, while only some of a wave's
  servers have reported.
- With `max_absent`, a search for a first wave that gives up is reported as "No safe first wave is
  left", though there may be one. It can take a minute, and runs again for each new set of absent servers.
- A long patience makes a soak costly in memory: 3 GB for 200 servers, with both set to a day.
- A second `--trouble` silently replaces the first.

## What's only tested

An audit watches each request, report and crash of a rollout, and keeps its own books. Every count
behind a decision has to equal them, and it checks the servers' releases each second. It runs on over
6,000 drawn rollouts, with up to 14 servers and 5 kinds, some optional, and with varied evidence,
policies, faults and trouble. Of those, over 2,500 soak, and over 3,000 have a `max_absent`. The audit
and the other tests are all that cover these:

- That every run ends, that sound releases finish, and that a wave gets just its patience.
- That wave 1 begins as soon as it can with `max_absent`, that a hopeless roll call is quick, and that a
  long wave drops no more of its requests as too old than it has to.
- That the controller retreats for its downtime just when that's more than the patience, that soaking
  isn't downtime, and whom it blames for having no fresh report or for being absent.
- That a server which keeps crashing still retreats, and that a stranded run names no server whose
  confirmation came.
- The choice of waves, steering, routing around absent servers, and the early retreat for harm, with
  its odds and its use of the usual failure rate, in a wave or in the wait for absent servers.
- The simulation itself: that the controller polls every 5 seconds, that a node that's down does
  nothing, and that traffic and faults come at the rates in the files.
- Reading the files, and the story that's printed, with its outcome, names and reasons.

Evidence is a sample. A fault that's too rare for the evidence you ask for, or that starts after the
last wave, gets through, and bad luck can turn back a sound release. A fault that's just over the
tolerance can pass some waves by luck, and is usually turned back only when a wave runs out of time.
`sweep` shows how often.
