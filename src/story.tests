// What the operator is told at the end of a run.
import ./fleet { Policy, parse }
import ./planner { make_plan }
import ./samples { fleet_of, world_of }
import ./trouble { Trouble }

const fleet_json: [u8] = embed "../examples/fleet.json"

fn story_of(fleet: Fleet, faults: [Fault] = [], outages: Str = "[]", seed: u32 = 1) -> Text {
  trouble = Trouble.parse(`{"outages": ` + outages + "}", fleet)
  var world = world_of(fleet, faults, trouble, seed, release: "4.2")
  outcome = world.run()
  describe_run(world, outcome)
}

// The outcome, and then the reasons.
fn ending(story: Str) -> List<Text> {
  (story.split_text("\n\n").last() else "").lines().map(line => "{line}")
}

test "a release that crashes servers is turned back, even within the tolerance" {
  set_time_limit(120s)
  story = story_of(parse(fleet_json), [Fault { client: "smart-id", percent: 0.3, effect: :crash }])
  expect story.contains("Wave 1 does harm")
  expect ending(story)
    == ["RETREATED in wave 1: every server runs 4.1.", "- smart-id crashed narva-1 on 4.2."]
}

test "a crash counts in the next wave, even from a kind that needs no evidence" {
  var fleet = fleet_of("AB AB")
  fleet.policy.tolerance_percent = 100
  fleet.kinds[1].evidence = 0
  fault = Fault { client: "kind1", percent: 100, effect: :crash, after_seconds: 7 }
  expect ending(story_of(fleet, [fault]))
    == ["RETREATED in wave 2: every server runs old.", "- kind1 crashed server0 on 4.2."]
}

test "crashes come first among the reasons, by kind and then server" {
  rollout = Rollout { plan: make_plan(parse(fleet_json)), release: "4.2" }
  worse = Finding {
    successes: 0,
    trial: Tally { failed: 50 },
    baseline: Tally { succeeded: 50 },
    standing: :worse,
  }

  review = Review { findings: [worse], unconfirmed: [4], not_installed: [], uncovered: [0] }
  expect reasons(rollout, :harmed(1, review, Set.of([(2, 4), (0, 7), (0, 4)]))) == [
    "smart-id crashed tartu-1 on 4.2.",
    "smart-id crashed narva-1 on 4.2.",
    "id-card crashed tartu-1 on 4.2.",
    "smart-id failed 50/50 (100.0%) of its requests on 4.2, against 0/50 (0.0%) on 4.1.",
  ]
}

test "wave 1 doesn't take a kind's only living server" {
  set_time_limit(120s)
  outages = `[{"node": "tallinn-3", "at_second": 0}, {"node": "parnu-1", "at_second": 0}]`
  story = story_of(parse(fleet_json), [Fault { client: "notary", percent: 100 }], outages)
  expect ending(story) == [
    "RETREATED in wave 1: every server runs 4.1.",
    "- notary has no old server with a fresh report.",
  ]

  expect not story.contains("begins")
}

test "wave 1 doesn't pass on what a kind's old servers reported before they died" {
  set_time_limit(120s)
  outages = `
    [{"node": "tallinn-3", "at_second": 900}, {"node": "parnu-1", "at_second": 900},
      {"node": "narva-1", "at_second": 0, "seconds": 1000}]
    `
  expect ending(story_of(parse(fleet_json), [], outages)) == [
    "RETREATED in wave 1: every server runs 4.1.",
    "- notary has no old server with a fresh report.",
  ]
}

test "with its old servers dead, a kind's harm is judged against its usual failures" {
  outages = `[{"node": "tallinn-3", "at_second": 3}, {"node": "parnu-1", "at_second": 3}]`
  story = story_of(parse(fleet_json), [Fault { client: "notary", percent: 100 }], outages, seed: 2)
  expect story.contains("0:01:05  Wave 1 does harm")
  expect ending(story) == [
    "RETREATED in wave 1: every server runs 4.1.",
    "- notary failed 12/12 (100.0%) of its requests on 4.2, against a usual 0.1%.",
  ]
}

test "on a calm network, wave 1 begins at the second poll" {
  expect story_of(fleet_of("A A")).lines()[0] == "0:00:05  Wave 1 of 2 begins on server0."
}

test "a kind isn't blamed while its old server's answer to the roll call is fresh" {
  var fleet = fleet_of("A A")
  fleet.policy.patience_seconds = 55
  outages = `[{"node": "server1", "at_second": 3}]`
  no_baseline = "- kind0 had 0 of the 10 requests on old that it needs for a comparison."
  expect ending(story_of(fleet, [], outages))[1..] == [no_baseline]

  fleet.policy.patience_seconds = 60
  expect ending(story_of(fleet, [], outages))[1..]
    == ["- kind0 has no old server with a fresh report.", no_baseline]
}

const downtime_reason = "- The controller was down too long to trust the evidence."

test "a wave doesn't pass on successes that are hours old" {
  set_time_limit(120s)
  outages = `
    [{"node": "controller", "at_second": 20, "seconds": 40000},
      {"node": "router", "at_second": 10000}]
    `
  expect ending(story_of(parse(fleet_json), [], outages, seed: 2))
    == ["RETREATED in wave 1: every server runs 4.1.", downtime_reason]
}

test "the controller's outages add up within a wave" {
  outages = `
    [{"node": "controller", "at_second": 8, "seconds": 200},
      {"node": "controller", "at_second": 213, "seconds": 105}]
    `
  expect ending(story_of(fleet_of("A A"), [], outages))
    == ["RETREATED in wave 1: every server runs old.", downtime_reason]
}

test "the controller's downtime doesn't put the blame on healthy servers or kinds" {
  set_time_limit(120s)

  // After the second of these outages, the patience ends at the very first poll.
  outages = `
    [{"node": "narva-1", "at_second": 120},
      {"node": "controller", "at_second": WHEN, "seconds": 200}]
    `
  reasons = ending(story_of(parse(fleet_json), [], outages.replace("WHEN", each("1797", "1802"))))
  expect reasons.filter(line => line.contains("fresh")) == ["- narva-1 sent no fresh report."]
}

test "if reports are stale only from the controller's downtime, that's the reason" {
  var fleet = fleet_of("A A")
  fleet.policy.fresh_seconds = 5

  // The first runs out of time in the roll call, and the second in wave 1.
  (patience, at_second) = each((5, 3), (10, 13))
  fleet.policy.patience_seconds = u32(patience)
  outages = `[{"node": "controller", "at_second": ` + "{at_second}" + `, "seconds": 10}]`
  expect ending(story_of(fleet, [], outages))
    == ["RETREATED in wave 1: every server runs old.", downtime_reason]
}

// Its servers are a, b, c and d, which go in that order. A wave takes 10 seconds.
fn four_servers(max_absent: Size) -> Fleet {
  var fleet = fleet_of("A A A A", max_wave: 1)
  for at, name in ["a", "b", "c", "d"] { fleet.hosts[at].name = name }
  fleet.policy = Policy { max_wave: 1, patience_seconds: 60, fresh_seconds: 20, max_absent }
  fleet
}

test "a wave that runs out of time over the limit first names the old servers that are absent" {
  outages = `
    [{"node": "d", "at_second": 3}, {"node": "c", "at_second": 3},
      {"node": "a", "at_second": 18, "seconds": 70}]
    `
  expect ending(story_of(four_servers(max_absent: 1), [], outages)) == [
    "RETREATED in wave 2: every server runs old.",
    "- Too many servers are absent: c, d.",
    "- a sent no fresh report.",
  ]
}

test "the controller's downtime doesn't get a server named as absent" {
  outages =
    `[{"node": "d", "at_second": 3}, {"node": "controller", "at_second": 73, "seconds": 30}]`
  expect ending(story_of(four_servers(max_absent: 0), [], outages))[1..]
    == ["- Too many servers are absent: d."]
}

// The lines that open a wave or a wait.
fn openings(story: Str) -> List<Text> {
  story.lines().filter_map(line => {
    if line.contains(" begins on ") or line.contains("Waiting for") { "{line}" } else { none }
  })
}

test "the story names who is absent, who is waited for and who is left" {
  outages = `[{"node": "d", "at_second": 0}, {"node": "c", "at_second": 0, "seconds": 50}]`
  story = story_of(four_servers(max_absent: 2), [], outages)
  expect openings(story) == [
    "0:00:05  Wave 1 begins on a. Absent: c, d.",
    "0:00:15  Wave 2 begins on b. Absent: c, d.",
    "0:00:25  Waiting for c, d.",
    "0:00:55  Wave 3 begins on c. Absent: d.",
    "0:01:05  Waiting for d.",
  ]

  expect story.contains("0:02:05  The wait is out of time, so the controller stops.\n")
  expect ending(story) == ["PARTIAL: every server runs 4.2 except d, left on old."]
  expect openings(story_of(four_servers(max_absent: 0)))[3] == "0:00:35  Wave 4 begins on d."
}

test "with any one of the example's servers down, a sound release reaches all of the others" {
  set_time_limit(120s)
  var fleet = parse(fleet_json)
  fleet.policy.max_absent = 1
  name = fleet.hosts[each(0..12)].name
  expect ending(story_of(fleet, [], `[{"node": "` + name + `", "at_second": 0}]`))
    == ["PARTIAL: every server runs 4.2 except {name}, left on 4.1."]
}

test "a wave goes around an absent server, which is picked once it's back" {
  outages = `[{"node": "a", "at_second": 0, "seconds": 20}]`
  expect openings(story_of(four_servers(max_absent: 1), [], outages)) == [
    "0:00:05  Wave 1 begins on b. Absent: a.",
    "0:00:15  Wave 2 begins on c. Absent: a.",
    "0:00:25  Wave 3 begins on a.",
    "0:00:35  Wave 4 begins on d.",
  ]
}

test "a roll call that's out of time has one reason" {
  dead =
    `[{"node": "d", "at_second": 0}, {"node": "a", "at_second": 0}, {"node": "b", "at_second": 0}]`
  expect ending(story_of(four_servers(max_absent: 2), [], dead))
    == ["RETREATED in wave 1: every server runs old.", "- Too many servers are absent: a, b, d."]
  expect ending(story_of(four_servers(max_absent: 3), [], dead))[1..]
    == ["- No safe first wave is left without a, b, d."]

  // After the controller's outage, all four are absent by the clock.
  unwatched = `
    [{"node": "d", "at_second": 0}, {"node": "a", "at_second": 0}, {"node": "b", "at_second": 0},
      {"node": "controller", "at_second": 58, "seconds": 100}]
    `
  expect ending(story_of(four_servers(max_absent: 3), [], unwatched))[1..]
    == ["- No safe first wave is left without a, b, d."]

  back = `
    [{"node": "d", "at_second": 0, "seconds": 54}, {"node": "a", "at_second": 0, "seconds": 54},
      {"node": "b", "at_second": 0, "seconds": 54},
      {"node": "controller", "at_second": 58, "seconds": 100}]
    `
  expect ending(story_of(four_servers(max_absent: each(0, 3, 4)), [], back))[1..]
    == [downtime_reason]
}

test "the story gives each soak's end as it starts, even if a retreat begins at that poll" {
  var fleet = fleet_of("A A")
  expect not story_of(fleet).contains("soaks")

  fleet.policy.soak_seconds = 72
  expect story_of(fleet).lines().filter(line => line.contains("soaks"))
    == ["0:00:10  Wave 1 soaks until 0:01:22.", "0:01:30  Wave 2 soaks until 0:02:42."]
  expect story_of(fleet, [Fault { client: "kind0", percent: 100, effect: :crash }])
    .contains("0:00:10  Wave 1 soaks until 0:01:22.\n")

  outages = `[{"node": "controller", "at_second": 8, "seconds": 400}]`
  expect story_of(fleet, [], outages)
    .contains("0:06:50  Wave 1 soaks until 0:08:02.\n0:06:50  Wave 1 went unwatched")
}

// Wave 1 begins at second 5, and soaks from second 10. It may pass on requests up to 125 seconds
// old.
fn soaking_pair(soak_seconds: Size, servers: Str = "A A") -> Fleet {
  var fleet = fleet_of(servers)
  fleet.policy = Policy { max_wave: 1, patience_seconds: 60, soak_seconds }
  fleet
}

test "a soak may be far longer than the patience" {
  story = story_of(soaking_pair(1000))
  expect story.contains("0:16:50  Wave 1 passes.") and story.contains("0:33:35  Wave 2 passes.")
}

test "a wave doesn't pass on successes that have grown too old in its soak" {
  outages = `[{"node": "router", "at_second": 10}]`
  expect story_of(soaking_pair(120), [], outages).contains("0:02:10  Wave 1 passes.")
  expect ending(story_of(soaking_pair(121), [], outages)) == [
    "RETREATED in wave 1: every server runs old.",
    "- kind0 had 0 of the 10 successes that it needs. "
      + "Its requests from before 0:01:05 were too old to count.",
  ]
}

test "old successes don't hide a fault that starts late in a long soak" {
  var fleet = soaking_pair(1000)
  fleet.policy.tolerance_percent = 20
  story = story_of(fleet, [Fault { client: "kind0", percent: 60, after_seconds: 900 }])
  expect story.contains("0:16:05  Wave 1 does harm") and story.contains("  320/1,183 (27.0%)  ")
  expect ending(story)[1..] == [
    "- kind0 failed 320/1,183 (27.0%) of its requests on 4.2, against 0/1,217 (0.0%) on old. "
      + "Its requests from before 0:14:00 were too old to count.",
  ]
}

test "recent failures that may be chance only hold the wave" {
  var fleet = soaking_pair(1000, servers: "a a")
  fleet.policy.tolerance_percent = 20
  story = story_of(fleet, [Fault { client: "kind0", percent: 30, after_seconds: 850 }])
  expect story.contains("0:17:45  Wave 1 is out of time")
  expect ending(story)[1].starts_with("- kind0 failed ")
}

test "steering keeps a scarce kind's successes recent throughout a soak" {
  var fleet = soaking_pair(1000, servers: "ab Ab")
  fleet.hosts[0].traffic[1] = 0
  expect ending(story_of(fleet)) == ["FINISHED: every server runs 4.2."]
}

test "a fault that starts 20 hours into a day's soak is turned back within the hour" {
  set_time_limit(120s)
  var fleet = fleet_of("A A", max_wave: 1)
  fleet.policy.patience_seconds = 1800
  fleet.policy.soak_seconds = 86_400
  story = story_of(fleet, [Fault { client: "kind0", percent: 5, after_seconds: 72_000 }])
  expect story.lines().any(line => line.starts_with("20:") and line.contains("Wave 1 does harm"))
  expect ending(story)[1].contains(" on old. Its requests from before 19:")
}
