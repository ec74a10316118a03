// Puts plans, decisions and their reasons into words.
import unicode
import ./decision { KnownCrashes, Decision, Obstacle }
import ./fleet { Fleet }
import ./gate { Finding, Review, Rollout, Standing }
import ./messages { Tally }
import ./plan { Plan }
import ./planner { Refusal }
import ./release { Fault }
import ./sweep { Group }
import ./world { Event, Outcome, Truth, World }

const margin = "         "
const down_too_long = "The controller was down too long to trust the evidence."

fn server_names(fleet: Fleet, servers: [Int]) -> Text {
  servers.map(server => fleet.hosts[server].name).join(", ")
}

fn kind_names(fleet: Fleet, kinds: [Int]) -> Text {
  if kinds.is_empty() { "-" } else { kinds.map(kind => fleet.kinds[kind].name).join(", ") }
}

pub fn describe_plan(plan: Plan) -> Text {
  fleet = plan.fleet
  var rows: List<List<Text>> = [["wave", "servers", "client kinds", "takes the last old server of"]]
  for wave in 1..=plan.last_wave() {
    members = plan.members(wave)
    kinds = fleet.all_kinds().filter(kind => members.any(at => fleet.hosts[at].serves(kind)))
    closed = kinds.filter(kind => plan.unchanged(kind, wave).is_empty())
    rows.push([
      "{wave}",
      server_names(fleet, members),
      if kinds.size == fleet.kinds.size { "all" } else { kind_names(fleet, kinds) },
      kind_names(fleet, closed),
    ])
  }

  unicode.format_table(rows, [])
}

pub fn describe_refusal(fleet: Fleet, refusal: Refusal) -> Text {
  most = Int(fleet.policy.max_wave).with_noun("server", "servers")
  match refusal {
    :no_traffic(kind) => "{fleet.kinds[kind].name} sends no requests, so it can give no evidence"
    :one_server(kind) => "{fleet.kinds[kind].name} has only one server, and needs one to try the "
      + "release and another to keep the old one"
    :no_first_wave => "no wave of at most {most} reaches every required client kind "
      + "and leaves each an old server"
    :search_too_long =>
      "the search for a first wave of at most {most} took too long, " + "though there may be one"
  }
}

fn clock(seconds: Int) -> Text {
  "{seconds / 3600}:{(seconds / 60 % 60).zero_pad(2)}:{(seconds % 60).zero_pad(2)}"
}

fn failure_rate(tally: Tally) -> Text {
  if tally.total() == 0 { return "-" }
  percent = 100.0 * F64(tally.failed) / F64(tally.total())
  "{tally.failed.with_commas()}/{tally.total().with_commas()} ({percent.to_fixed(1)}%)"
}

table remark(standing: Standing, is_required: Bool) -> Str {
  :passed      | true  => "ok"
  :passed      | false => "not required"
  :short       | _     => "too few successes"
  :no_baseline | _     => "too few old requests"
  :doubtful    | _     => "fails more"
  :worse       | _     => "CLEARLY FAILS MORE"
}

fn findings_table(rollout: Rollout, review: Review) -> Text {
  fleet = rollout.plan.fleet
  var rows: List<List<Text>> = [
    ["client", "successes", "needed", "failed on {rollout.release}", "failed on {fleet.release}"],
  ]

  for at, finding in review.findings {
    rows.push([
      fleet.kinds[at].name,
      finding.successes.with_commas(),
      Int(fleet.kinds[at].evidence).with_commas(),
      failure_rate(finding.trial),
      failure_rate(finding.baseline),
      remark(finding.standing, fleet.kinds[at].is_required()),
    ])
  }

  unicode.format_table(rows, [:left, :right, :right, :right, :right])
}

// Why one kind holds the wave back, if it does.
fn objection(rollout: Rollout, kind: Int, finding: Finding) -> Text? {
  fleet = rollout.plan.fleet
  name = fleet.kinds[kind].name
  needed = fleet.kinds[kind].evidence
  yardstick = if finding.is_against_usual {
    "a usual {fleet.kinds[kind].usual_failure_percent.text().without_trailing_zeros()}%"
  } else {
    "{failure_rate(finding.baseline)} on {fleet.release}"
  }

  gap = "{failure_rate(finding.trial)} of its requests on {rollout.release}, against {yardstick}"
  line = match finding.standing {
    :passed => return none
    :short => "{name} had {finding.successes} of the {needed} successes that it needs."
    :no_baseline => "{name} had {finding.baseline.total()} of the {needed} requests "
      + "on {fleet.release} that it needs for a comparison."
    :doubtful | :worse => "{name} failed {gap}."
  }

  since = finding.counted_from else return line
  "{line} Its requests from before {clock(since)} were too old to count."
}

fn harms(rollout: Rollout, review: Review, crashes: KnownCrashes) -> List<Text> {
  fleet = rollout.plan.fleet
  var lines = crashes.keys().sorted().map(((kind, server)) => {
    "{fleet.kinds[kind].name} crashed {fleet.hosts[server].name} on {rollout.release}."
  })

  for kind, finding in review.findings {
    if finding.standing is :worse and objection(rollout, kind, finding) is some(line) {
      lines.push(line)
    }
  }

  lines
}

fn missing_old_servers(fleet: Fleet, kinds: [Int]) -> List<Text> {
  kinds.map(kind => "{fleet.kinds[kind].name} has no old server with a fresh report.")
}

fn too_many_absent(fleet: Fleet, absent: [Int]) -> Text {
  "Too many servers are absent: {server_names(fleet, absent)}."
}

// What a wave was still waiting for when it ran out of time.
fn holdups(rollout: Rollout, review: Review) -> List<Text> {
  var lines = missing_old_servers(rollout.plan.fleet, review.uncovered)
  if review.is_over_limit {
    lines.insert(0, too_many_absent(rollout.plan.fleet, review.absent_old))
  }

  for kind, finding in review.findings {
    if objection(rollout, kind, finding) is some(line) { lines.push(line) }
  }

  for server in review.unconfirmed {
    name = rollout.plan.fleet.hosts[server].name
    lines.push(
      if review.not_installed.has(server) {
        "{name} last reported that it hadn't installed {rollout.release}."
      } else {
        "{name} sent no fresh report."
      }
    )
  }

  lines
}

// If time ran out with nobody to blame, the reports went stale while the controller was down.
fn or_downtime(lines: [Text]) -> List<Text> {
  if lines.is_empty() { [down_too_long] } else { lines }
}

fn describe_obstacle(fleet: Fleet, obstacle: Obstacle) -> List<Text> {
  match obstacle {
    :uncovered(kinds) => missing_old_servers(fleet, kinds)
    :over_limit(absent) => [too_many_absent(fleet, absent)]
    :no_first_wave(absent) => ["No safe first wave is left without {server_names(fleet, absent)}."]
    :downtime => [down_too_long]
  }
}

// The reasons for a retreat, a line for each.
fn reasons(rollout: Rollout, decision: Decision) -> List<Text> {
  match decision {
    :harmed(_, review, crashes) => harms(rollout, review, crashes)
    :timed_out(_, review) => or_downtime(holdups(rollout, review))
    :called_off(obstacle) => describe_obstacle(rollout.plan.fleet, obstacle)
    :lapsed(_) => [down_too_long]
    :began(_, _) | :passed(_, _, _) | :waiting(_) | :restored | :stopped_waiting => []
  }
}

fn opening(plan: Plan, wave: Int, absent: [Int]) -> Text {
  fleet = plan.fleet
  total = if fleet.policy.max_absent is none { " of {plan.last_wave()}" } else { "" }
  line = "Wave {wave}{total} begins on {server_names(fleet, plan.members(wave))}."
  if absent.is_empty() { line } else { "{line} Absent: {server_names(fleet, absent)}." }
}

fn describe_decision(rollout: Rollout, decision: Decision) -> Text {
  match decision {
    :began(wave, absent) => opening(rollout.plan, wave, absent)
    :called_off(_) => "The wait for the old servers is out of time, so the controller retreats."
    :passed(wave, review, _) => "Wave {wave} passes.\n{findings_table(rollout, review)}"
    :waiting(leftovers) => "Waiting for {server_names(rollout.plan.fleet, leftovers)}."
    :harmed(wave, review, _) =>
      "Wave {wave} does harm, so the controller retreats.\n" + findings_table(rollout, review)
    :timed_out(wave, review) =>
      "Wave {wave} is out of time, so the controller retreats.\n" + findings_table(rollout, review)
    :lapsed(wave) => "Wave {wave} went unwatched for too long, so the controller retreats."
    :restored => "Every upgraded server confirms that it's back on {rollout.plan.fleet.release}."
    :stopped_waiting => "The wait is out of time, so the controller stops."
  }
}

fn describe_event(rollout: Rollout, event: Event) -> Text {
  fleet = rollout.plan.fleet
  match event {
    :decided(decision) => describe_decision(rollout, decision)
    :soaking(wave, until) => "Wave {wave} soaks until {clock(until)}."
    :steered(kind, route) => "{fleet.kinds[kind].name} is scarce, so {route.percent}% of it "
      + "is steered to {server_names(fleet, route.trial)}."
    :crashed(node, some(seconds)) => "({node.label(fleet)} crashes, and is down for {seconds} s)"
    :crashed(node, none) => "({node.label(fleet)} crashes, and never comes back)"
  }
}

fn entry(at: Int, text: Str) -> Text {
  "{clock(at)}  {text.trim_end().replace("\n", "\n{margin}")}\n"
}

fn timeline(world: World) -> Text {
  rollout = world.controller.rollout
  var text = ""
  for (at, event) in world.events {
    text.add(entry(at, describe_event(rollout, event)))
    if event is :decided(:passed(_, _, some(next))) {
      text.add("\n{entry(at, describe_decision(rollout, next))}")
    }
  }

  text
}

fn describe_fault(fault: Fault) -> Text {
  effect = match fault.effect {
    :error => "fail"
    :crash => "crash the server"
  }

  delay = if fault.after_seconds > 0 { ", after {fault.after_seconds} s" } else { "" }
  "{fault.percent.text().without_trailing_zeros()}% {effect}{delay}"
}

fn describe_truth(world: World) -> Text {
  fleet = world.controller.rollout.plan.fleet
  var rows: List<List<Text>> = [
    [
      "client",
      "failed on {world.release.name}",
      "failed on {fleet.release}",
      "unanswered",
      "hidden faults",
    ],
  ]

  var all = Truth {}
  for kind, truth in world.truth {
    faults = world.release.faults[kind].map(fault => describe_fault(fault))
    rows.push([
      fleet.kinds[kind].name,
      failure_rate(truth.on_new),
      failure_rate(truth.on_old),
      truth.unanswered.with_commas(),
      if faults.is_empty() { "-" } else { faults.join("; ") },
    ])

    all = all.plus(truth)
  }

  rows.push([
    "all clients",
    failure_rate(all.on_new),
    failure_rate(all.on_old),
    all.unanswered.with_commas(),
  ])
  network = world.network
  "What really happened, which the controller can't see:\n"
    + unicode.format_table(rows, [:left, :right, :right, :right])
    + "Of {network.sent.with_commas()} messages, the network lost {network.lost.with_commas()} "
    + "and repeated {network.repeated.with_commas()}.\n"
}

fn conclusion(world: World, outcome: Outcome) -> Text {
  rollout = world.controller.rollout
  wave = world.controller.shown_wave()
  var text = match outcome {
    :finished => "FINISHED: every server runs {rollout.release}.\n"
    :partial => "PARTIAL: every server runs {rollout.release} except "
      + "{server_names(rollout.plan.fleet, rollout.plan.old_servers(wave))}, "
      + "left on {rollout.plan.fleet.release}.\n"
    :retreated => "RETREATED in wave {wave}: every server runs {rollout.plan.fleet.release}.\n"
    :stranded => "STRANDED: the controller retreated in wave {wave}, but "
      + "{server_names(rollout.plan.fleet, world.controller.stragglers())} "
      + "may still have {rollout.release}.\n"
  }

  for (_, event) in world.events {
    if event is :decided(decision) {
      for line in reasons(rollout, decision) { text.add("- {line}\n") }
    }
  }

  text
}

pub fn describe_run(world: World, outcome: Outcome) -> Text {
  "{timeline(world)}\n{describe_truth(world)}\n{conclusion(world, outcome)}"
}

pub fn describe_sweep(groups: [Group]) -> Text {
  var rows: List<List<Text>> = [["outcome", "in wave", "runs", "median time", "first seed"]]
  for group in groups {
    median = group.seconds.sorted()[group.seconds.size / 2]
    rows.push([
      group.outcome.name,
      "{group.wave}",
      "{group.seconds.size}",
      clock(median),
      "{group.first_seed}",
    ])
  }

  unicode.format_table(rows, [:left, :right, :right, :right, :right])
}
