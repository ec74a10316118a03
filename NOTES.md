# Notes

## Rules that must always hold
Comments in src/ cite these by number.

1. A wave advances only when every required client kind has had enough successful requests on that
   exact release, during that wave, even if the waves go around a server.
2. A repeated report never increases a count.
3. Silence never counts as success, so no wave passes without a fresh report from every upgraded
   server.
4. Each required client kind keeps an old server until its evidence is complete, which it is once a
   wave has passed.
5. A wave advances only if each required kind has enough real old requests to compare with, and
   doesn't fail more on the new release than in those, by more than the operator tolerates.
6. A retreat is final: neither a crash nor a late message brings the new release back.
7. Every run ends and says why, and what it says of the servers' releases is true. A PARTIAL run names
   at most `max_absent` servers. Each really runs the old release, and every other the new.
8. No wave passes once the controller has heard that the new release crashed a server.
9. No server gets the new release until every required kind has had a fresh report from an old
   server that wave 1 leaves it.
10. No wave passes on successes older than twice its patience, plus one poll, however long its soak.
11. With `max_absent`, no wave takes a server that's absent when it begins.
12. No wave passes until `soak_seconds` after each of its servers really got the new release.
13. A retreat for harm never waits for the soak or the patience to end, even if only the wave's recent
    requests show the harm.

## Other rules
- The first wave is a small set of servers that reaches every required kind. Each later one is up to
  twice the largest so far, within `max_wave`. More kinds, and then less traffic, put a server first.
- The servers that are a required kind's last old one go in the closing waves, after all the others.
- Wave 1 neither begins nor passes unless each required kind has a fresh report from one of its
  servers outside that wave. Later waves don't need one. The controller first calls the roll, and
  wave 1's patience and evidence count from the first poll at which that holds.
- The roll call has one patience of its own, and then the run ends at once, as retreated in wave 1.
  If it or wave 1 runs out of time, the first reasons name the kinds that have no such report. An
  answer to the roll call counts for as long as it's fresh.
- A fleet is refused, with the reason, if no kind is required, if a required kind has no traffic, or
  if no first wave can reach every required kind and leave each an old server. The search for a
  first wave can give up, and says so, if `max_wave` is very tight or many kinds have few servers.
- A kind's evidence comes from the wave's own servers. If none serves it, it comes from the servers
  of earlier waves, but still only from requests during this wave.
- A wave also needs as many requests of each required kind on the unchanged servers, to compare
  with. A kind with none left is compared with the old release's totals from the earlier waves.
- Failures are compared over all of the upgraded servers. A kind that's over the tolerance holds the
  wave. If the odds reach a million to one that it's really over, and not just by chance, the
  controller retreats at once.
- While a required kind has too few old requests to compare with, and none of its old servers has a
  report of any wave that's fresh by the clock, its harm is also judged against its
  `usual_failure_percent`, with the same tolerance and odds. If that shows harm, the reason gives the
  usual rate, and the row still gives the real old requests.
- A kind whose `evidence` is 0 isn't required. It isn't steered, keeps no old server and holds no
  wave, but it causes a retreat if it crashes a server, or clearly fails more than on the old
  release. Unless it fails more like that, the story marks it "not required", and never "ok".
- A kind is scarce if, in a quarter of the patience, its usual failures would leave the wave too few
  successes, or the unchanged servers would get too few requests. Until it passes, enough of it to make
  that up, and at most half, is steered to the wave and as much to the unchanged servers, but only to
  those that have reported lately.
- A wave that usually gets over half of a kind would lose traffic by that. So there, the kind is steered
  only as much as its unchanged servers need, unless none of them has reported lately.
- The controller's downtime is 5 seconds for each poll that it missed. Once that's more than the
  patience in one wave, it retreats at its next poll, for that reason alone, or else for any harm
  that it has heard of. The roll call has no such limit.
- Downtime uses up no patience. It's left out of a report's age when a server or a kind is blamed for
  having no fresh report, and is itself the reason if that leaves no other. To begin or pass a wave,
  a report has to be fresh by the clock.
- An upgraded server's report from an earlier step doesn't save it from blame, however fresh it is.
- A retreat takes back every wave. The controller keeps asking, but the simulation stops waiting
  after one patience, counted from the retreat or the end of the latest listed outage that has begun.
  The run is stranded only if it can then name a server whose confirmation never reached the controller.
- Faults hit independently, whatever their order. If a crash and an error both hit, it's a crash.
- The controller retreats for harm at its first poll after hearing that a request crashed a server
  on the new release, in any wave, whatever the tolerance, the baseline or the kind. The trouble
  file's crashes never count. The first reasons name each pair that it had heard of by that poll, by
  kind and then server, in the fleet's order.
- A request that crashes a server counts as a failure, and the server is down for 10 seconds. For 5
  more it takes orders but no requests, so that it can report and retreat before it crashes again.
  Requests that a server doesn't take, or that meet a router that's down, go unanswered, and count
  as neither successes nor failures.

### With `max_absent`
- At a poll, a server is absent if the controller has no report from it, of any wave, that's fresh by
  the clock. Otherwise it's present. It's old until a wave takes it.
- Each wave is picked as it begins, by the rules above, as if the present old servers were the only
  old ones.
- No wave begins or passes while more than `max_absent` old servers are absent. The roll call also goes
  on until a first wave can be picked, and a search that gives up counts as finding none. An upgraded
  server that's absent doesn't count toward the limit, but holds the wave.
- After wave 1, at any poll where a kind's old servers are all absent, it's compared like a kind with
  none left. What they reported in a wave is still carried to the later ones.
- Every poll tells the router who is absent, old or upgraded. It shares their usual traffic among each
  kind's other servers, in proportion to their rates, or evenly if those are all 0. A kind with no
  other server is routed as usual. This lapses as steering does. Scarcity goes by the usual rates.
- If a wave passes and the remaining old servers are all absent, the controller waits for these
  leftovers, and steers nothing. The wait has one patience of its own, and no limit on downtime.
  Another wave begins at the first poll at which one is present. Harm heard of meanwhile, by a crash or
  in the last wave's running counts, comes first, and is a retreat in that wave. If the wait runs out,
  the run ends at that poll as PARTIAL, which `sweep` counts in the last wave that passed.
- Throughout that wait, the last wave is compared with the waves before it, even at the poll at which
  a leftover comes back.
- A wave's opening line gives no total of waves, and names the old servers that are absent. Every list
  of servers is in the fleet's order.
- If the roll call or a wave runs out of time while over the limit, the first reason names the absent
  old servers. That's a roll call's only reason. Within the limit, its only reason is that no safe
  first wave is left without them. All of the reasons leave the controller's downtime out of a
  report's age, also in choosing what a kind is compared with.

### With `soak_seconds` above 0
- Every wave soaks, the last and a leftover's too. The soak starts at the first poll by which each of
  the wave's own servers has reported, in this wave and however long ago, that it runs the new
  release. It ends `soak_seconds` later by the clock, whoever was down meanwhile.
- The story gives the soak's end at the poll where it starts, even if the controller then retreats at
  that same poll.
- From that poll until the first one at or after the soak's end, the wave neither passes nor runs out
  of time, and uses up no patience. It then goes on with the patience that it had left, which may be
  none. Soaking isn't downtime, but a poll that's missed during a soak is.
- Once a wave is older than rule 10 allows, each required kind has to pass twice: on all of the wave's
  requests, and on the recent ones alone. A server's recent requests are those since the first report
  that the controller took from it, on its present release, for a poll within that age.
- A scarce kind stays steered until its wave passes, even once it has its evidence.
- If the wave runs out of time, and a kind is held only by its recent requests, its row and reason give
  the recent counts, and the reason says so.
- In a wave that old, clear harm in any kind's recent requests alone is a retreat, by the same tests.
  That kind's row and reason give the recent counts, and the reason says so, unless the whole wave's
  counts show its harm too. The wait for leftovers and the carried baseline go by the whole wave's counts.
