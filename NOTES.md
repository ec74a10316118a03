# Notes

## Rules that must always hold
Comments in src/ cite these by number.

1. A wave advances only when every required client kind has had enough successful requests on that
   exact release, during that wave, even if the waves go around a server.
2. A repeated report never increases a count.
3. Silence never counts as success, so no wave passes without a fresh report from every upgraded
   server.
4. Each required client kind keeps an old server until its evidence is complete, which it is once a
   wave has passed.
5. A wave advances only if each required kind has enough real old requests to compare with, and
   doesn't fail more on the new release than in those, by more than the operator tolerates.
6. A retreat is final: neither a crash nor a late message brings the new release back.
7. Every run ends and says why, and what it says of the servers' releases is true. A PARTIAL run names
   at most `max_absent` servers. Each really runs the old release, and every other the new.
8. No wave passes once the controller has heard that the new release crashed a server.
9. No server gets the new release until every required kind has had a fresh report from an old
   server that wave 1 leaves it.
10. No wave passes on successes older than twice its patience, plus one poll, however long its soak.
11. With `max_absent`, no wave takes a server that's absent when it begins.
12. No wave passes until `soak_seconds` after each of its servers really got the new release.
13. A retreat for harm never waits for the soak or the patience to end, even if only the wave's recent
    requests show the harm.

## Other rules
These are the ones that neither SPEC.md nor README.md gives.

### Choosing the waves
- The first wave is a small set of servers that reaches every required kind. Each later one is up to
  twice the largest so far, within `max_wave`. More kinds, and then less traffic, put a server first.
- A fleet is refused, with the reason, if no kind is required, if a required kind has no traffic, or
  if no first wave can reach every required kind and leave each an old server. The search for one can
  give up, and says so, if `max_wave` is very tight or many kinds have few servers.
- Wave 1's patience and evidence count from the poll that ends the roll call. A roll call that runs
  out of time ends the run at once, as retreated in wave 1. Later waves need no fresh report from an
  old server.

### Judging a kind
- A kind needs as many old requests to compare with as it needs successes.
- A kind that's over the tolerance holds the wave. It's harm once the odds reach a million to one that
  it's really over, and not just by chance.
- While a required kind has too few old requests, and none of its old servers has a fresh report of any
  wave, its harm is also judged against its `usual_failure_percent`, with the same tolerance and odds.
  If that shows harm, the reason gives the usual rate, and the row gives the real old requests.
- A kind that isn't required isn't steered, keeps no old server and holds no wave, but its harm is a
  retreat. Unless it clearly fails more, the story marks it "not required", and never "ok".
- A crash on the new release is harm in any wave, whatever the tolerance, the baseline or the kind. The
  trouble file's crashes never count.

### Steering
- A kind is scarce if, in a quarter of the patience and at the usual rates, its usual failures would
  leave the wave too few successes, or the unchanged servers would get too few requests. Enough of it
  to make that up, and at most half, is steered to each side, but only to servers with a fresh report.
- A kind that usually sends the wave over half of its requests is steered only as much as its unchanged
  servers need, unless none of them has a fresh report.
- A kind is steered until it passes, or with a soak, until its wave does.
- The router stops steering, and going around servers, if it hears nothing for a minute.

### Crashes and downtime
- The controller saves each report and decision, and a server saves each report before it sends it. A
  server ignores orders from earlier waves.
- Faults hit independently, whatever their order. If a crash and an error both hit, it's a crash.
- A request that crashes a server counts as a failure, and the server is down for 10 seconds. For 5
  more it takes orders but no requests, so that it can report and retreat before it crashes again.
  Requests that a server doesn't take, or that meet a router that's down, go unanswered, and count
  as neither successes nor failures.
- The controller's downtime is 5 seconds for each poll that it missed, even in a soak, and uses up no
  patience. A retreat for downtime gives that reason alone, or else any harm that it has heard of. The
  roll call and the wait for absent servers have no limit on downtime.
- The controller keeps asking for a retreat, but the simulation stops waiting after one patience,
  counted from the retreat or the end of the latest listed outage that has begun.

### The reasons for a retreat
- Crashes come first, with each pair that the controller had heard of, by kind and then server. Those,
  and every list of servers, are in the fleet's order.
- If the roll call or wave 1 runs out of time, the first reasons name the kinds that have no fresh
  report from an old server. An answer to the roll call counts for as long as it's fresh.
- An upgraded server's report from an earlier step doesn't save it from blame, however fresh it is.
- Every reason for running out of time leaves the controller's downtime out of a report's age, also in
  choosing what a kind is compared with. The downtime is itself the reason if that leaves no other.
  Everywhere else, a report's age goes by the clock.

### With `max_absent`
- A fresh report of any wave makes a server present. An upgraded server that's absent doesn't count
  toward the limit, but holds the wave.
- Each wave is picked as it begins, as if the present old servers were the only old ones. The roll call
  goes on until a first wave can be picked.
- What a kind's absent old servers reported in a wave is still carried to the later ones.
- Every poll tells the router who is absent, old or upgraded. It shares their usual traffic among each
  kind's other servers, in proportion to their rates, or evenly if those are all 0. A kind with no
  other server is routed as usual.
- In a wait for absent servers, nothing is steered, and another wave begins at the first poll at which
  one is present. Harm comes first, even at that poll, and is a retreat in the last wave. If the wait
  runs out, the run ends at that poll as PARTIAL, which `sweep` counts in the last wave that passed.
- A wave's opening line gives no total of waves, and names the old servers that are absent.
- If the roll call or a wave runs out of time while over the limit, the first reason names the absent
  old servers. That's a roll call's only reason. Within the limit, its only reason is that no safe
  first wave is left without them.

### With `soak_seconds` above 0
- A report of any age in this wave will do to start its soak. The story gives the soak's end at the
  poll where it starts, even if the controller then retreats at that same poll.
- At the first poll at or after the soak's end, the wave goes on with the patience that it had left,
  which may be none.
- A server's recent requests are those since the first report that the controller took from it, on its
  present release, for a poll within the age that rule 10 allows.
- A kind's row and reason give its recent counts, and the reason says so, if only those show its harm,
  or if the wave runs out of time and only those hold it. The counts that are carried to later waves
  are the whole wave's.
