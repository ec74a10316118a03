// Audits rollouts whose fleet, policy, release and trouble are all drawn from a seed. Generating
// a Fleet by its type would seldom give one that has a plan.
import random { Rng }
import ./auditor { audit }
import ./fleet { Fleet, Host, Kind, Percent, Policy }
import ./network { Weather }
import ./plan { Plan }
import ./planner { make_plan }
import ./release { Fault }
import ./samples { world_of }
import ./trouble { Crashes, Outage, Trouble, all_nodes }
import ./world { Outcome, World }

fn pick(edit rng: Rng, choices: [u32]) -> u32 { choices[rng.below(choices.size)] }

fn pick_percent(edit rng: Rng, choices: [u32]) -> Percent {
  Percent.units(100 * pick(edit rng, choices))
}

fn draw_fleet(edit rng: Rng) -> Fleet {
  policy = Policy {
    max_wave: pick(edit rng, [1, 2, 3, 5, 100]),
    tolerance_percent: pick_percent(edit rng, [0, 1, 10, 25, 100]),
    patience_seconds: pick(edit rng, [1, 8, 33, 120, 200, 300, 300, 300]),
    fresh_seconds: pick(edit rng, [5, 12, 60, 60, 1000]),
  }

  var fleet = Fleet { release: "old", policy, kinds: [], hosts: [] }
  for kind in 0..1 + rng.below(5) {
    fleet.kinds.push(Kind {
      name: "kind{kind}",
      evidence: pick(edit rng, [0, 0, 1, 3, 10, 40]),
      usual_failure_percent: pick_percent(edit rng, [0, 0, 3, 30]),
    })
  }

  for server in 0..2 + rng.below(13) {
    var traffic = Map<Int, u32>()
    for kind in 0..fleet.kinds.size {
      if rng.below(2) == 0 { traffic[kind] = pick(edit rng, [0, 5, 60, 60, 200]) }
    }

    fleet.hosts.push(Host { name: "server{server}", traffic })
  }

  fleet
}

// Draws again if the program would refuse the fleet.
fn draw_plan(edit rng: Rng) -> Plan {
  loop {
    fleet = draw_fleet(edit rng)
    if fleet.required_kinds().is_empty() { continue }
    return make_plan(fleet) catch _ { continue }
  }
}

fn draw_faults(edit rng: Rng, fleet: Fleet) -> List<Fault> {
  var faults = List<Fault>()
  for _ in 0..pick(edit rng, [0, 0, 1, 2]) {
    faults.push(Fault {
      client: fleet.kinds[rng.below(fleet.kinds.size)].name,
      percent: pick_percent(edit rng, [2, 20, 100]),
      effect: if rng.below(2) == 0 { :error } else { :crash },
      after_seconds: pick(edit rng, [0, 0, 30, 100]) + pick(edit rng, [0, 0, 1, 2, 3, 4]),
    })
  }

  faults
}

fn draw_trouble(edit rng: Rng, fleet: Fleet) -> Trouble {
  per_hour = pick(edit rng, [0, 0, 10, 60, 3600])
  var trouble = Trouble {
    network: Weather {
      loss_percent: pick_percent(edit rng, [0, 10, 40]),
      repeat_percent: pick_percent(edit rng, [0, 30, 100]),
      max_delay_seconds: pick(edit rng, [1, 3, 12]),
      late_percent: pick_percent(edit rng, [0, 20]),
      max_late_seconds: 120,
    },
    crashes: Crashes { per_hour, max_seconds: if per_hour == 3600 { 2 } else { 30 } },
    failed_install_percent: pick_percent(edit rng, [0, 0, 60]),
  }

  nodes = all_nodes(fleet)
  for _ in 0..rng.below(4) {
    node = nodes[rng.below(nodes.size)]
    is_for_good = node is not :controller and rng.below(6) == 0
    seconds: u32? = if is_for_good { none } else { pick(edit rng, [1, 20, 90, 400]) }
    trouble.outages.push(Outage { node, at_second: u32(rng.below(150)), seconds })
  }

  trouble
}

// Audits a world for each seed. Between them, they have to reach each of the expected cases often
// enough, and no other. A failure names the cases that fell short, with their counts.
fn expect_reached<E>(
  expected: [Str],
  at_least: Int,
  seeds: u32,
  draw: fn(u32) -> World fails E,
  cases_in: fn(World, Outcome) -> List<Text>,
) {
  var reached = Map.of(expected, case => ("{case}", 0))
  for seed in 0..seeds {
    var world = draw(seed)
    outcome = audit(edit world)
    for case in cases_in(world, outcome) { reached.increment(case) }
  }

  too_rare =
    reached.filter_map((case, times) => if times < at_least { "{case}: {times}" } else { none })
  unexpected = reached.keys().filter(case => not expected.has(case))
  expect too_rare == []
  expect unexpected == []
}

fn draw_world(seed: u32) -> World {
  var rng = random.new(seed)
  fleet = draw_plan(edit rng).fleet
  faults = draw_faults(edit rng, fleet)
  world_of(fleet, faults, draw_trouble(edit rng, fleet), seed)
}

test "the rules hold for any fleet, policy and evidence" (seed: u32) {
  set_time_limit(120s)
  var world = draw_world(seed)
  _ = audit(edit world)
}

test "the rules hold if the controller is down as a wave's patience ends" (seed: u32) {
  set_time_limit(120s)
  var rng = random.new(seed)
  plan = draw_plan(edit rng)
  var trouble = draw_trouble(edit rng, plan.fleet)
  trouble.crashes = Crashes {}
  trouble.outages.push(Outage {
    node: :controller,
    at_second: plan.fleet.policy.patience_seconds + u32(rng.below(10)),
    seconds: pick(edit rng, [5, 20, 90]),
  })

  var world = world_of(plan.fleet, draw_faults(edit rng, plan.fleet), trouble, seed)
  _ = audit(edit world)
}

test "with no other trouble, no release can keep a server from retreating" (seed: u32) {
  set_time_limit(120s)
  var rng = random.new(seed)
  var fleet = draw_plan(edit rng).fleet

  // The wait for a retreat has to be long enough for a server to restart and answer.
  fleet.policy.patience_seconds = max(fleet.policy.patience_seconds, 20)

  // A busy server meets a fault again in its first second back.
  for edit host in fleet.hosts {
    for kind in host.traffic.keys() { host.traffic[kind] *= 10 }
  }

  for _ in 0..5 {
    var world = world_of(fleet, draw_faults(edit rng, fleet), seed: seed)
    expect world.run() != :stranded
  }
}

fn rollout_cases(world: World, outcome: Outcome) -> List<Text> {
  var cases: List<Text> = [outcome.name]
  plan = world.controller.rollout.plan
  for (_, event) in world.events {
    if event is :decided(:harmed(wave, _, _)) and wave > 1 { cases.push("late harm") }
    if event is :decided(:lapsed(_)) { cases.push("lapsed") }
    if event is :decided(:called_off(_)) { cases.push("called off") }
    if event is :decided(:timed_out(_, review)) and not review.uncovered.is_empty() {
      cases.push("old server lost")
    }

    :decided(:passed(wave, review, _)) = event else continue
    if wave == 6 { cases.push("sixth wave") }
    for kind, finding in review.findings {
      if plan.fleet.kinds[kind].evidence == 0 {
        if finding.trial.failed > 0 { cases.push("optional kind that fails") }
      } else if plan.unchanged(kind, wave).is_empty() and finding.baseline.failed > 0 {
        cases.push("carried failures")
      } else if not plan.members(wave).any(at => plan.fleet.hosts[at].serves(kind)) {
        cases.push("earlier witnesses")
      }
    }
  }

  cases
}

test "the drawn rollouts reach the cases that the rules are about" {
  set_time_limit(120s)
  expected: [Str] = [
    "finished",
    "retreated",
    "stranded",
    "late harm",
    "lapsed",
    "called off",
    "old server lost",
    "sixth wave",
    "optional kind that fails",
    "carried failures",
    "earlier witnesses",
  ]

  expect_reached(expected, at_least: 10, seeds: 1000, draw_world, rollout_cases)
}

// It has a `max_absent`, and more servers that go down, many of them early or for good.
fn draw_world_with_absences(seed: u32) -> World {
  var rng = random.new(seed)
  var fleet = draw_plan(edit rng).fleet
  fleet.policy.max_absent = Int(pick(edit rng, [0, 1, 2, 3, 5, 100]))

  var trouble = if rng.below(2) == 0 { draw_trouble(edit rng, fleet) } else { Trouble {} }
  for _ in 0..rng.below(4) {
    trouble.outages.push(Outage {
      node: :server(rng.below(fleet.hosts.size)),
      at_second: pick(edit rng, [0, 0, 0, 3, 20, 60]),
      seconds: if rng.below(2) == 0 { none } else { pick(edit rng, [20, 90, 200, 400]) },
    })
  }

  if rng.below(2) == 0 {
    trouble.outages.push(Outage {
      node: :controller,
      at_second: fleet.policy.patience_seconds + u32(rng.below(10)) - 1,
      seconds: pick(edit rng, [5, 20, 90, 400]),
    })
  }

  world_of(fleet, draw_faults(edit rng, fleet), trouble, seed)
}

test "the rules hold when the waves go around absent servers" (seed: u32) {
  set_time_limit(120s)
  var world = draw_world_with_absences(seed)
  _ = audit(edit world)
}

fn absence_cases(world: World, outcome: Outcome) -> List<Text> {
  var cases: List<Text> = [outcome.name]
  plan = world.controller.rollout.plan
  var last_passed = 0
  for (_, event) in world.events {
    :decided(decision) = event else continue
    if decision is :called_off(:over_limit(_)) { cases.push("roll call over the limit") }
    if decision is :called_off(:no_first_wave(_)) { cases.push("no first wave") }
    if decision is :called_off(:downtime) { cases.push("roll call unwatched") }
    if decision is :began(wave, _) and wave > 1 { cases.push("leftover back") }
    if decision is :harmed(wave, _, _) and wave == last_passed { cases.push("harm in the wait") }

    if decision is :timed_out(_, review) and review.is_over_limit {
      cases.push("wave over the limit")
    }

    :passed(wave, review, _) = decision else continue
    last_passed = wave
    for kind in plan.fleet.required_kinds() {
      unchanged = plan.unchanged(kind, wave)
      if not unchanged.is_empty() and unchanged.all(at => review.absent_old.has(at)) {
        cases.push("old servers all absent")
      }
    }
  }

  cases
}

test "the drawn absences reach the cases that the rules are about" {
  set_time_limit(120s)
  expected: [Str] = [
    "finished",
    "partial",
    "retreated",
    "stranded",
    "roll call over the limit",
    "no first wave",
    "roll call unwatched",
    "leftover back",
    "harm in the wait",
    "wave over the limit",
    "old servers all absent",
  ]

  expect_reached(expected, at_least: 5, seeds: 2000, draw_world_with_absences, absence_cases)
}

// Its soak may be shorter than a poll, or many times the patience. Half have a `max_absent`.
fn draw_soaking_world(seed: u32) -> World {
  var rng = random.new(seed)
  var fleet = draw_plan(edit rng).fleet
  fleet.policy.patience_seconds = pick(edit rng, [5, 8, 20, 33, 60, 120])
  fleet.policy.soak_seconds = pick(edit rng, [1, 5, 12, 40, 73, 150, 300])
  if rng.below(2) == 0 { fleet.policy.max_absent = Int(pick(edit rng, [0, 1, 3])) }

  var trouble = if rng.below(2) == 0 { draw_trouble(edit rng, fleet) } else { Trouble {} }

  // A server that comes back as the others finish may be a leftover.
  plan = make_plan(fleet)
  if fleet.policy.max_absent is not none {
    trouble.outages.push(Outage {
      node: :server(rng.below(fleet.hosts.size)),
      at_second: 0,
      seconds: u32((plan.last_wave() - 1) * (fleet.policy.soak_seconds + 10) + rng.below(40)),
    })
  }

  world_of(fleet, draw_faults(edit rng, fleet), trouble, seed)
}

test "the rules hold when the waves soak" (seed: u32) {
  set_time_limit(120s)
  var world = draw_soaking_world(seed)
  _ = audit(edit world)
}

fn soak_cases(world: World, outcome: Outcome) -> List<Text> {
  var cases: List<Text> = [outcome.name]
  policy = world.controller.rollout.plan.fleet.policy
  var soak_end = 0, leftover_wave = 0
  for (at, event) in world.events {
    if event is :soaking(wave, until) {
      soak_end = until
      if wave == leftover_wave { cases.push("leftover soaks") }
    }

    :decided(decision) = event else continue
    if decision is :began(wave, _) and wave > 1 { leftover_wave = wave }
    if decision is :harmed(_, _, _) and at < soak_end { cases.push("harm in a soak") }
    if decision is :lapsed(_) and at < soak_end { cases.push("lapsed in a soak") }
    if decision is :passed(_, _, _) and policy.soak_seconds > policy.max_request_age() {
      cases.push("passed on recent requests")
    }

    :timed_out(_, review) = decision else continue
    if review.findings.any(finding => finding.counted_from is not none) {
      cases.push("requests too old")
    }
  }

  cases
}

test "the drawn soaks reach the cases that the rules are about" {
  set_time_limit(120s)
  expected: [Str] = [
    "finished",
    "partial",
    "retreated",
    "stranded",
    "leftover soaks",
    "harm in a soak",
    "lapsed in a soak",
    "passed on recent requests",
    "requests too old",
  ]

  expect_reached(expected, at_least: 5, seeds: 2000, draw_soaking_world, soak_cases)
}

// A kind's old servers go down in one of the first waves, and it fails early or late in it.
fn draw_world_losing_old_servers(seed: u32) -> World {
  var rng = random.new(seed)
  var fleet = draw_plan(edit rng).fleet
  fleet.policy.patience_seconds = pick(edit rng, [20, 60, 120])
  fleet.policy.soak_seconds = pick(edit rng, [0, 40, 300, 400])
  if rng.below(3) == 0 { fleet.policy.max_absent = 100 }

  plan = make_plan(fleet)
  wave = 1 + rng.below(2)
  var calm = world_of(fleet, seed: seed)
  while calm.controller.wave < wave and calm.outcome() is none {
    calm.tick(_ => {})
  }

  optional = fleet.kinds.find_where(client => client.evidence == 0)
  kind = if optional is some(first) and rng.below(3) == 0 {
    first
  } else {
    rng.below(fleet.kinds.size)
  }

  began_at = u32(calm.controller.timer.began_at)
  at_second = began_at + pick(edit rng, [1, 1, 7, 30, 300])
  var trouble = if rng.below(3) == 0 { draw_trouble(edit rng, fleet) } else { Trouble {} }
  for server in plan.unchanged(kind, wave) {
    seconds: u32? = if rng.below(4) == 0 { pick(edit rng, [20, 90]) } else { none }
    trouble.outages.push(Outage { node: :server(server), at_second, seconds })
  }

  fault = Fault {
    client: fleet.kinds[kind].name,
    percent: pick_percent(edit rng, [20, 60, 100]),
    after_seconds: pick(edit rng, [0, began_at, began_at + 200, began_at + 250]),
  }

  world_of(fleet, [fault], trouble, seed)
}

test "the rules hold when a failing kind loses its old servers" (seed: u32) {
  set_time_limit(120s)
  var world = draw_world_losing_old_servers(seed)
  _ = audit(edit world)
}

fn loss_cases(world: World, _outcome: Outcome) -> List<Text> {
  var cases = List<Text>()
  for (_, event) in world.events {
    if event is :decided(:timed_out(_, review)) and review.findings.any(finding => {
      finding.standing is :no_baseline and finding.trial.failed > 0
    }) {
      cases.push("failures that aren't clear harm")
    }

    :decided(:harmed(wave, review, _)) = event else continue
    if review.findings.any(
      finding => finding.standing is :worse and finding.baseline.total() == 0
    ) {
      cases.push(if wave == 1 { "no old requests" } else { "no old requests, later" })
    }

    for kind, finding in review.findings {
      if finding.counted_from is none { continue }
      is_required = world.controller.rollout.plan.fleet.kinds[kind].evidence > 0
      cases.push("recent harm, required: {is_required}, usual: {finding.is_against_usual}")
    }
  }

  cases
}

test "the drawn losses reach the cases that the rules are about" {
  set_time_limit(120s)
  expected: [Str] = [
    "failures that aren't clear harm",
    "no old requests",
    "no old requests, later",
    "recent harm, required: true, usual: true",
    "recent harm, required: true, usual: false",
    "recent harm, required: false, usual: false",
  ]

  expect_reached(expected, at_least: 5, seeds: 1000, draw_world_losing_old_servers, loss_cases)
}

// Half of each kind's traffic would give a wave its evidence in a quarter of the patience, but a
// server may usually get any part of that. Only a lack of evidence can hold a wave.
fn draw_steerable_fleet(edit rng: Rng) -> Fleet {
  policy = Policy {
    max_wave: pick(edit rng, [1, 2]),
    tolerance_percent: 100,
    patience_seconds: 120,
    soak_seconds: pick(edit rng, [120, 243, 400, 700]),
  }

  hosts = List.filled_by(2 + rng.below(3), at => Host { name: "server{at}", traffic: Map() })
  var fleet = Fleet { release: "old", policy, kinds: [], hosts }
  for kind in 0..1 + rng.below(6) {
    evidence = pick(edit rng, [10, 20])
    tries = pick(edit rng, [1, 1, 2, 5, 20])  // for each success
    usual_failure_percent = Percent.units(10_000 - 10_000 / tries)
    fleet.kinds.push(Kind { name: "kind{kind}", evidence, usual_failure_percent })
    for edit host in fleet.hosts { host.traffic[kind] = pick(edit rng, [0, 1, 3, 15, 50]) }
    fleet.hosts[rng.below(hosts.size)].traffic[kind] = 4 * evidence * tries
  }

  fleet
}

test "with traffic enough to steer, a sound release passes each wave as its soak ends" (seed: u32) {
  set_time_limit(120s)
  var rng = random.new(seed)
  fleet = draw_steerable_fleet(edit rng)
  var world = world_of(fleet, seed: seed)
  expect world.run() == :finished

  var soak_end = 0
  for (at, event) in world.events {
    if event is :soaking(_, until) { soak_end = until }
    if event is :decided(:passed(_, _, _)) { expect at == soak_end.round_up(5) }
  }
}
