// Runs a rollout, and checks the rules in NOTES.md each second against what really happened. Every
// number that the controller decides on has to equal the ledger's.
import ./comparison { is_clearly_worse }
import ./decision { Decision }
import ./fleet { Fleet }
import ./gate { Review }
import ./ledger { Ledger }
import ./messages { Report, Tally }
import ./picking { check_pick, has_first_wave }
import ./story { describe_run }
import ./world { Action, Outcome, World }

const down_too_long = "The controller was down too long to trust the evidence."

// With `max_absent`, this is the wave of a server that none has taken yet.
const unpicked = 1000

type Auditor {
  fleet: Fleet,
  wave_of: List<Int>,
  ledger: Ledger,
  earlier: List<Tally>,             // each kind on the old release, in the waves that passed
  answered: Map<Int, Int> = Map(),  // when each server was last asked for a report that arrived
  // the serial number and the poll of each report that overtook its server's others
  taken: Map<Int, List<(Int, Int)>> = Map(),
  wave: Int = 0,  // until wave 1 begins
  began_at: Int = 0,
  waited: Int = 0,    // by the clock, since then, less the soak and the controller's time off
  downtime: Int = 0,  // that time off
  soak_end: Int? = none,
  soaks: List<Text> = [],  // the line that starts each soak
  missed_polls: List<Int> = [],
  is_at_work: Bool = true,
  is_rolling: Bool = true,
  is_waiting: Bool = false,  // for the leftovers
  // the old servers that this decision's comparison takes to be absent
  passed_over: List<Int> = [],
  carried: List<Tally> = [],     // what `earlier` becomes when the next wave begins
  openings: List<Text> = [],     // the line that opens each wave or wait, with `max_absent`
  vouched_for: List<Text> = [],  // the kinds that had earned an "ok", at each decision in turn
  reasons: List<Text> = [],      // how each reason for the retreat has to begin
}

fn Auditor.watch(edit self, action: Action, now: Int) {
  match action {
    :answered(server, kind, answer) => {
      expect @ledger.is_up(:router, now) and @ledger.is_up(:server(server), now)
      expect @fleet.hosts[server].traffic.has(kind)
      @ledger.note_answer(server, kind, answer, now)
    }
    :reported(report) => {
      expect @ledger.is_up(:server(report.server), now) and report.asked_at < now
      @ledger.note_report(report.server, report.step, report.release, now)
    }
    :heard(report) => {
      expect @ledger.is_up(:controller, now)
      @ledger.note_arrival(report.server, report.serial)
      @note_heard(report)
    }
  }
}

fn Auditor.note_heard(edit self, report: Report) {
  @answered[report.server] = max(report.asked_at, @answered.get(report.server) else 0)
  edit taken = @taken.get_or_insert(report.server, [])
  if report.serial > (taken.last()?.0 else 0) { taken.push((report.serial, report.asked_at)) }
}

fn Auditor.servers(self, kind: Int, is_wanted_wave: fn(Int) -> Bool) -> List<Int> {
  var servers = List<Int>()
  for server, wave in @wave_of {
    if @fleet.hosts[server].traffic.has(kind) and is_wanted_wave(wave) { servers.push(server) }
  }

  servers
}

fn Auditor.old_servers(self) -> List<Int> {
  @fleet.all_servers().filter(at => @wave_of[at] > @wave)
}

// The old servers that haven't answered since this second.
fn Auditor.silent(self, since: Int) -> List<Int> {
  if @fleet.policy.max_absent is none { return [] }
  @old_servers().filter(at => not (@answered.get(at) is some(asked_at) and asked_at >= since))
}

fn Auditor.absent(self, now: Int) -> List<Int> { @silent(since: now - @fleet.policy.fresh_seconds) }

fn Auditor.without(self, absent: [Int]) -> List<Int> {
  @old_servers().filter(at => not absent.has(at))
}

fn Auditor.is_too_many(self, absent: [Int]) -> Bool {
  @fleet.policy.max_absent is some(most) and absent.size > most
}

fn Auditor.names(self, servers: [Int]) -> Text {
  servers.map(at => @fleet.hosts[at].name).join(", ")
}

// What the servers have reported in this wave, or just what's known to be from `since` or later.
fn Auditor.tally(self, servers: [Int], release: Str, kind: Int, since: Int?) -> Tally {
  from = since else return @ledger.tally(servers, @wave, release, kind)
  var total = Tally {}
  for server in servers {
    latest = @ledger.heard_from(server, @wave, release) else continue
    (serial, _) = @taken[server].first_where(((its_serial, asked_at)) => {
      asked_at >= from and @ledger.statement(server, its_serial).release == release
    }) else continue

    // Rule 10, by when the requests were really answered.
    first = @ledger.statement(server, serial)
    expect first.made_at >= from and first.step == @wave
    total.succeeded += latest.tallies[kind].succeeded - first.tallies[kind].succeeded
    total.failed += latest.tallies[kind].failed - first.tallies[kind].failed
  }

  total
}

fn Auditor.trial(self, kind: Int, since: Int? = none) -> Tally {
  @tally(@servers(kind, wave => wave <= @wave), "new", kind, since)
}

fn Auditor.successes(self, kind: Int, since: Int?) -> Int {
  own = @servers(kind, wave => wave == @wave)
  if own.is_empty() { return @trial(kind, since).succeeded }
  @tally(own, "new", kind, since).succeeded
}

fn Auditor.control(self, kind: Int, since: Int? = none) -> Tally? {
  unchanged = @servers(kind, wave => wave > @wave)
  if unchanged.is_empty() { none } else { @tally(unchanged, "old", kind, since) }
}

fn Auditor.baseline(self, kind: Int, since: Int? = none) -> Tally {
  is_gone = @wave > 1 and @servers(kind, wave => wave > @wave).all(at => @passed_over.has(at))
  if is_gone { @earlier[kind] } else { @control(kind, since) else @earlier[kind] }
}

// Whether the kind has too few old requests, and none of its old servers has answered lately.
fn Auditor.has_lost_comparison(self, kind: Int, since: Int?, now: Int) -> Bool {
  fresh_from = now - @fleet.policy.fresh_seconds
  @baseline(kind, since).total() < @fleet.kinds[kind].evidence
    and not @servers(kind, wave => wave > @wave)
      .any(at => @answered.get(at) is some(asked_at) and asked_at >= fresh_from)
}

// Whether the odds are a million to one that the failures are over the usual ones plus the
// tolerance. It works in powers of ten, which are exact where the odds are just that.
fn Auditor.is_worse_than_usual(self, kind: Int, since: Int?, now: Int) -> Bool {
  trial = @trial(kind, since)
  allowed = @fleet.kinds[kind].usual_failure_percent.units + @fleet.policy.tolerance_percent.units
  if not @has_lost_comparison(kind, since, now)
      or 10_000 * trial.failed <= allowed * trial.total() {
    return false
  }

  digits = [(trial.failed, allowed), (trial.succeeded, 10_000 - allowed)].sum(((count, units)) => {
    ratio = F64(10_000 * count) / F64(units * trial.total())
    if count == 0 { 0.0 } else { F64(count) * ratio.log10() }
  })

  digits >= 6.0
}

fn time_of(at: Int) -> Text {
  "{at / 3600}:{(at % 3600 / 60).zero_pad(2)}:{(at % 60).zero_pad(2)}"
}

fn share(tally: Tally) -> Text {
  percent = 100.0 * F64(tally.failed) / F64(tally.total())
  "{tally.failed.with_commas()}/{tally.total().with_commas()} ({percent.to_fixed(1)}%)"
}

// The reason that the story has to give, if the kind's requests from `since` on show clear harm.
fn Auditor.harm(self, kind: Int, since: Int?, now: Int) -> Text? {
  client = @fleet.kinds[kind]
  trial = @trial(kind, since)
  baseline = @baseline(kind, since)
  against = if @is_worse_than_usual(kind, since, now) {
    "a usual {F64(client.usual_failure_percent.units) / 100.0}%"
  } else if is_clearly_worse(@fleet.policy.tolerance_percent, trial, baseline) {
    "{share(baseline)} on old"
  } else {
    return none
  }

  line = "{client.name} failed {share(trial)} of its requests on new, against {against}."
  from = since else return line
  "{line} Its requests from before {time_of(from)} were too old to count."
}

// Rule 13: where the counts for a kind's harm start, if only its recent requests show any.
fn Auditor.harmed_since(self, kind: Int, now: Int) -> Int? {
  oldest = try @too_old_before(now)
  if @is_waiting or @harm(kind, none, now) is not none { return none }
  if @harm(kind, oldest, now) is none { none } else { oldest }
}

// The reasons to retreat for harm at this poll.
fn Auditor.harms(self, now: Int) -> List<Text> {
  @crashes_heard()
    + @fleet.all_kinds().filter_map(kind => @harm(kind, @harmed_since(kind, now), now))
}

fn Auditor.is_over_tolerance(self, kind: Int, since: Int?) -> Bool {
  trial = @trial(kind, since)
  baseline = @baseline(kind, since)
  gap = trial.failed * baseline.succeeded - baseline.failed * trial.succeeded
  10_000 * gap > @fleet.policy.tolerance_percent.units * trial.total() * baseline.total()
}

// Rules 1 and 5.
fn Auditor.is_satisfied(self, kind: Int, since: Int? = none) -> Bool {
  needed = @fleet.kinds[kind].evidence
  has_enough = @successes(kind, since) >= needed and @baseline(kind, since).total() >= needed
  needed == 0 or (has_enough and not @is_over_tolerance(kind, since))
}

// Rule 10: the second before which requests are too old, if a soak has let the wave outlast that.
fn Auditor.too_old_before(self, now: Int) -> Int? {
  oldest = now - (2 * @fleet.policy.patience_seconds + 5)
  if @fleet.policy.soak_seconds > 0 and @began_at < oldest { oldest } else { none }
}

fn Auditor.may_pass(self, kind: Int, now: Int) -> Bool {
  @is_satisfied(kind) and @is_satisfied(kind, @too_old_before(now))
}

fn Auditor.is_soak_due(self) -> Bool {
  @fleet.policy.soak_seconds > 0
    and @wave >= 1
    and @soak_end is none
    and every server, wave in @wave_of {
      wave != @wave or @ledger.heard_from(server, @wave, "new") is not none
    }
}

// Whether the latest poll was in the soak.
fn Auditor.is_soaking(self, now: Int) -> Bool { @soak_end is some(end) and now - now % 5 < end }

fn Auditor.start_soak(edit self, wave: Int, until: Int, now: Int) {
  expect @is_rolling and @is_soak_due() and now % 5 == 0 and @ledger.is_up(:controller, now)
  expect wave == @wave and until == now + @fleet.policy.soak_seconds
  @soak_end = until
  @soaks.push("{time_of(now)}  Wave {wave} soaks until {time_of(until)}.")
}

// Rule 9. Later waves need no such report.
fn Auditor.without_old_server(self, since: Int) -> List<Int> {
  @fleet.all_kinds().filter(kind => {
    @wave <= 1
      and @fleet.kinds[kind].evidence > 0
      and not @servers(kind, wave => wave > 1)
        .any(at => { @answered.get(at) is some(asked_at) and asked_at >= since })
  })
}

fn Auditor.has_old_servers(self, now: Int) -> Bool {
  @without_old_server(since: now - @fleet.policy.fresh_seconds).is_empty()
}

fn Auditor.can_begin(self, now: Int) -> Bool {
  absent = @absent(now)
  if @is_waiting { return absent != @old_servers() }
  if @fleet.policy.max_absent is none { return @has_old_servers(now) }
  not @is_too_many(absent) and has_first_wave(@fleet, @without(absent))
}

// A kind that's harmed, or else held, only by its recent requests is shown with those counts.
fn Auditor.check_review(edit self, review: Review, is_harmed: Bool, now: Int) {
  expect review.findings.size == @fleet.kinds.size
  for kind, finding in review.findings {
    since = if is_harmed {
      @harmed_since(kind, now)
    } else if @is_satisfied(kind) and not @may_pass(kind, now) {
      @too_old_before(now)
    } else {
      none
    }

    expect finding.counted_from == since
    expect finding.successes == @successes(kind, since)
    expect finding.trial == @trial(kind, since)
    expect finding.baseline == @baseline(kind, since)
    if finding.standing is :worse {
      expect @is_over_tolerance(kind, since) or @is_worse_than_usual(kind, since, now)
    } else {
      expect (finding.standing is :passed) == @is_satisfied(kind, since)
    }

    client = @fleet.kinds[kind]
    if client.evidence > 0 and @is_satisfied(kind, since) { @vouched_for.push(client.name) }
  }
}

// Checks the controller's pick for the next wave, and then adopts it.
fn Auditor.pick_wave(edit self, members: [Int], now: Int) {
  absent = @absent(now)
  expect not @is_too_many(absent)

  largest = @wave_of
    .map(wave => if wave == unpicked { 0 } else { @wave_of.count(its => its == wave) })
    .max()
  check_pick(@fleet, @without(absent), members, largest else 0)
  for server in members { @wave_of[server] = @wave + 1 }

  suffix = if absent.is_empty() { "" } else { " Absent: {@names(absent)}." }
  @openings.push("Wave {@wave + 1} begins on {@names(members)}.{suffix}")
}

fn Auditor.begin_wave(edit self, world: World, now: Int) {
  if @fleet.policy.max_absent is not none {
    @pick_wave(world.controller.rollout.plan.members(@wave + 1), now)
  }

  if @wave >= 1 { @earlier = @carried }
  @is_waiting = false
  @wave += 1
  @began_at = now
  @waited = 0
  @downtime = 0
  @soak_end = none
}

fn Auditor.was_down_too_long(self) -> Bool {
  @wave >= 1 and not @is_waiting and @downtime > @fleet.policy.patience_seconds
}

fn Auditor.pass_wave(edit self, world: World, now: Int) {
  expect @has_old_servers(now) and not @was_down_too_long()
  expect not @is_waiting and not @is_too_many(@absent(now))
  @carried = @earlier
  for kind in 0..@fleet.kinds.size {
    expect @may_pass(kind, now)
    control = @control(kind) else continue
    @carried[kind].succeeded += control.succeeded
    @carried[kind].failed += control.failed
  }

  // Rule 10, by when the wave's first request was really answered, unless it passed without that.
  expect now - @ledger.first_answer[@wave] <= 2 * @fleet.policy.patience_seconds + 5
    or @too_old_before(now) is not none

  // Rule 12, by when each server really got the release.
  for at, wave in @wave_of {
    if wave != @wave { continue }
    expect @ledger.installed_at(at, "new") is some(got) and now - got >= @fleet.policy.soak_seconds
  }

  // Rule 3, by when each report was really made.
  since = now - @fleet.policy.fresh_seconds
  for at, server in world.servers {
    if @wave_of[at] > @wave { continue }
    expect server.saved.release == "new" and server.saved.asked_at >= since
    expect @ledger.heard_from(at, @wave, "new") is some(statement) and statement.made_at >= since
  }

  @is_rolling = @wave_of.any(wave => wave > @wave)
  if not @is_rolling { return }
  if @absent(now) == @old_servers() {
    @is_waiting = true
    @waited = 0
    @openings.push("Waiting for {@names(@old_servers())}.")
  } else {
    @begin_wave(world, now)
  }
}

fn Auditor.crashes_heard(self) -> List<Text> {
  var lines = List<Text>()
  for kind, client in @fleet.kinds {
    for at, host in @fleet.hosts {
      if @ledger.has_heard_of_crash(at, kind) {
        lines.push("{client.name} crashed {host.name} on new.")
      }
    }
  }

  lines
}

// Nobody can be blamed who has answered since this second. It counts back over the time for which
// a report is fresh, and skips the controller's downtime.
fn Auditor.blameless_since(self, now: Int) -> Int {
  var since = now, age = 0
  while age < @fleet.policy.fresh_seconds and since > 0 {
    since -= 1
    if not @missed_polls.has(since - since % 5) { age += 1 }
  }

  since
}

fn Auditor.missing_old_servers(self, now: Int) -> List<Text> {
  @without_old_server(@blameless_since(now)).map(kind => {
    "{@fleet.kinds[kind].name} has no old server with a fresh report."
  })
}

fn Auditor.too_many_absent(self, now: Int) -> List<Text> {
  absent = @silent(@blameless_since(now))
  if @is_too_many(absent) { ["Too many servers are absent: {@names(absent)}."] } else { [] }
}

fn Auditor.obstacles(self, now: Int) -> List<Text> {
  if @fleet.policy.max_absent is none { return @missing_old_servers(now) }
  absent = @silent(@blameless_since(now))
  if @is_too_many(absent) { return @too_many_absent(now) }
  if has_first_wave(@fleet, @without(absent)) { return [] }
  ["No safe first wave is left without {@names(absent)}."]
}

fn Auditor.holdups(self, now: Int) -> List<Text> {
  kinds = @fleet.all_kinds().filter(kind => not @may_pass(kind, now))
  var lines = kinds.map(kind => "{@fleet.kinds[kind].name} ")
  since = @blameless_since(now)
  for at, host in @fleet.hosts {
    if @wave_of[at] > @wave { continue }
    if @ledger.heard_from(at, @wave, "old") is not none {
      lines.push("{host.name} last reported that it hadn't installed new.")
    } else if @ledger.heard_from(at, @wave, "new") is none or @answered[at] < since {
      lines.push("{host.name} sent no fresh report.")
    }
  }

  lines
}

fn or_downtime(reasons: [Text]) -> List<Text> {
  if reasons.is_empty() { [down_too_long] } else { reasons }
}

// The end of the roll call, or of a wait for the leftovers.
fn Auditor.check_wait(edit self, decision: Decision, world: World, now: Int) {
  expect (@wave == 0 or @is_waiting) and (decision is :began(_, _)) == @can_begin(now)
  expect @harms(now) == []
  if decision is :began(_, _) {
    @begin_wave(world, now)
    expect @has_old_servers(now)
  } else {
    expect @waited >= @fleet.policy.patience_seconds
    expect (decision is :stopped_waiting) == @is_waiting
    if not @is_waiting { @reasons = or_downtime(@obstacles(now)) }
    @is_rolling = false
  }
}

// Any harm has to be reported in place of the downtime.
fn Auditor.check_lapse(edit self, wave: Int, now: Int) {
  expect wave == @wave and @was_down_too_long()
  expect @harms(now) == []
  @reasons = [down_too_long]
  @is_rolling = false
}

fn Auditor.compare_at(edit self, now: Int) {
  @passed_over = if @is_waiting { @old_servers() } else { @absent(now) }
}

fn Auditor.check_decision(edit self, decision: Decision, world: World, now: Int) {
  expect @is_rolling == (decision is not :restored)
  expect not @is_rolling or not @is_soak_due()
  expect decision is not :passed(_, _, _) | :timed_out(_, _) or not @is_soaking(now)
  @compare_at(now)
  if decision is :began(_, _) | :called_off(_) | :stopped_waiting {
    @check_wait(decision, world, now)
  }

  if decision is :lapsed(lapsed) { @check_lapse(lapsed, now) }
  :passed(wave, review, _) | :harmed(wave, review, _) | :timed_out(wave, review) =
    decision else return
  expect wave == @wave
  @reasons = @harms(now)
  expect (decision is :harmed(_, _, _)) == not @reasons.is_empty()
  if decision is :timed_out(_, _) {
    expect @waited >= @fleet.policy.patience_seconds
      and not @was_down_too_long()
      and not @is_waiting
    @passed_over = @silent(@blameless_since(now))
    @reasons = or_downtime(@too_many_absent(now) + @missing_old_servers(now) + @holdups(now))
  }

  @check_review(review, decision is :harmed(_, _, _), now)
  if decision is :passed(_, _, _) { @pass_wave(world, now) } else { @is_rolling = false }
}

// The controller has polled, and the rollout goes on.
fn Auditor.check_going_on(edit self, now: Int) {
  @compare_at(now)
  expect (@wave >= 1 and not @is_waiting) or not @can_begin(now)
  expect @harms(now) == []
  expect @is_soaking(now) or @waited < @fleet.policy.patience_seconds
  expect not @is_soak_due()
  expect not @was_down_too_long()
}

// Whether each server that was still old when this wave began was some required kind's last.
fn Auditor.is_closing(self, required: [Int]) -> Bool {
  every server, its_wave in @wave_of {
    its_wave < @wave or required.any(kind => @servers(kind, wave => wave >= @wave) == [server])
  }
}

// No server runs ahead of its wave, and (rule 4) a required kind keeps an old server until the
// closing waves, which never include the first. With `max_absent`, check_pick knows which they are.
fn Auditor.check_releases(self, world: World) {
  for at, server in world.servers {
    expect server.saved.release == "old" or @wave_of[at] <= @wave
  }

  required = @fleet.all_kinds().filter(kind => @fleet.kinds[kind].evidence > 0)
  for kind in required {
    has_old = @servers(kind, _ => true).any(at => world.servers[at].saved.release == "old")
    expect has_old
      or (@wave > 1 and (@fleet.policy.max_absent is not none or @is_closing(required)))
  }
}

fn Auditor.run_second(edit self, edit world: World) {
  now = world.now
  seen = world.events.size
  world.tick(action => @watch(action, now))
  for (_, event) in world.events[seen..] {
    match event {
      :crashed(node, seconds) => @ledger.note_crash(node, seconds, now)
      :decided(decision) => @check_decision(decision, world, now)
      :soaking(wave, until) => @start_soak(wave, until, now)
      :steered(kind, _) => expect @fleet.kinds[kind].evidence > 0
    }
  }

  // The controller is at work from each poll that it makes until the next is due.
  if now % 5 == 0 {
    @is_at_work = @ledger.is_up(:controller, now)
    if not @is_at_work { @missed_polls.push(now) }
  }

  if not @is_at_work { @downtime += 1 }
  if @is_rolling and @is_at_work {
    if now % 5 == 0 { @check_going_on(now) }
    if not @is_soaking(now) { @waited += 1 }
  }

  expect world.controller.wave == @wave
  @check_releases(world)
}

// A stranded run names just the upgraded servers whose confirmation never reached the controller.
fn Auditor.check_stragglers(self, world: World) {
  unconfirmed = @fleet.all_servers().filter(at => {
    @wave_of[at] <= @wave and @ledger.heard_from(at, @wave + 1, "old") is none
  })

  expect world.controller.stragglers() == unconfirmed
}

// Rules 6 and 7: what the run reports is true, and stays true while the late messages come in.
fn Auditor.check_outcome(self, take world: World, outcome: Outcome) {
  named = if outcome is :stranded { world.controller.stragglers() } else { [] }
  expect named.is_empty() == (outcome is not :stranded)
  left = if outcome is :partial { @old_servers() } else { [] }
  expect left.is_empty() == (outcome is not :partial) and not @is_too_many(left)
  for _ in 0..=120 {
    for at, server in world.servers {
      reported = if outcome is :finished | :partial and not left.has(at) { "new" } else { "old" }
      expect server.saved.release == reported or named.has(at)
    }

    world.tick(_ => {})
  }
}

// Rule 7: the story ends with the outcome, and then names each kind and server that caused a
// retreat. Its tables call a kind ok only on evidence.
fn Auditor.check_story(self, world: World, outcome: Outcome) {
  story = describe_run(world, outcome)
  ending = (story.split_text("\n\n").last() else "").lines()
  expect ending[0].starts_with(outcome.name.upper_ascii())
  expect ending.size == 1 + @reasons.size
  for at, reason in @reasons { expect ending[1 + at].starts_with("- {reason}") }
  expect @reasons.is_empty() == (outcome is :finished | :partial)
  if outcome is :partial {
    expect ending[0]
      == "PARTIAL: every server runs new except {@names(@old_servers())}, left on old."
  }

  if @fleet.policy.max_absent is not none {
    lines = story.lines().filter(line => line.contains(" begins on ") or line.contains("Waiting"))
    expect lines.map(line => "{line.cut_text("  ").1 else ""}") == @openings
  }

  expect story.lines().filter(line => line.contains(" soaks ")).map(line => "{line}") == @soaks
  ok_rows = story.lines().filter(line => line.ends_with(" ok"))
  expect ok_rows.map(row => "{row.words().first() else ""}") == @vouched_for
}

// Runs a new world, whose releases are named "old" and "new", to its end.
pub fn audit(edit world: World) -> Outcome {
  plan = copy world.controller.rollout.plan
  var auditor = Auditor {
    fleet: plan.fleet,
    wave_of: plan.wave_of.map(wave => if plan.fleet.policy.max_absent is none {
      wave
    } else {
      unpicked
    }),
    ledger: Ledger.new(plan.fleet),
    earlier: List.filled(plan.fleet.kinds.size, Tally {}),
  }

  while world.outcome() is none {
    expect world.now < 5000 + plan.fleet.hosts.size * plan.fleet.policy.soak_seconds
    auditor.run_second(edit world)
  }

  // The story prints these as what really happened.
  for kind, truth in world.truth {
    expect truth.on_old == (auditor.ledger.totals.get(("old", kind)) else Tally {})
    expect truth.on_new == (auditor.ledger.totals.get(("new", kind)) else Tally {})
  }

  outcome = world.run()
  auditor.check_story(world, outcome)
  if outcome is :stranded { auditor.check_stragglers(world) }
  auditor.check_outcome(world, outcome)
  outcome
}
