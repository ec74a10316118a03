// Runs the nodes against each other, a second at a time. A seed decides everything that happens.
import random { Rng }
import ./agreement {
  keeps_taking_only_present, follows, is_never_early, is_real, is_real_order, is_settled,
  soaked_in_full, spoke_between, took_only_present, was_all_sent,
}
import ./chance { arrivals, happens }
import ./controller { Controller }
import ./decision { Decision }
import ./fleet { poll_seconds }
import ./gate { Rollout }
import ./messages { Crash, Message, Order, Report, Route, Tally }
import ./network { Network }
import ./plan { Plan }
import ./release { Release }
import ./router { Router }
import ./server { Answer, Server }
import ./steering { steering_from }
import ./trouble { Node, Trouble, all_nodes }

// How long a server is down after the release crashes it.
const reboot_seconds = 10

// Then it only listens, for long enough to get an order. If it took requests at once, it could
// crash again and again between two orders, and neither report that nor hear of a retreat.
const listen_seconds = poll_seconds

pub type Event =
  | decided(Decision)
  | soaking(wave: Int, until: Int)
  | steered(kind: Int, Route)
  | crashed(Node, seconds: Int?)  // none if it never comes back

// These are too many to keep, so each is only shown to whoever watches a tick.
pub type Action =
  | answered(server: Int, kind: Int, Answer)
  | reported(read Report)  // a server sent it
  | heard(read Report)     // it reached the controller

// What really happened to one kind's requests, whatever the controller heard.
pub data Truth { on_old: Tally = Tally {}, on_new: Tally = Tally {}, unanswered: Int = 0 }

pub fn Truth.plus(self, other: Truth) -> Truth {
  Truth {
    on_old: @on_old.plus(other.on_old),
    on_new: @on_new.plus(other.on_new),
    unanswered: @unanswered + other.unanswered,
  }
}

// The controller never gives up on a retreat, so :stranded means that the simulation stopped
// waiting for some servers to confirm one.
pub type Outcome = finished | partial | retreated | stranded

pub type World {
  pub readonly now: Int = 0,
  pub readonly controller: Controller,
  pub readonly servers: List<Server>,
  pub readonly network: Network<Message>,
  pub readonly release: Release,
  pub readonly truth: List<Truth>,
  pub readonly events: List<(Int, Event)> = [],
  router: Router,
  rates: List<Int>,          // each kind's requests a minute
  installed_at: List<Int?>,  // for each server, while it has the new release
  serves_from: List<Int>,    // for each server, the first second in which it takes requests
  trouble: Trouble,
  nodes: List<Node>,
  down_until: Map<Node, Int> = Map(),
  watch_until: Int = 0,  // when to stop waiting for a retreat
  traffic_rng: Rng,
  trouble_rng: Rng,
  steered: Set<(Int, Int)> = Set(),  // each wave and kind whose steering has been noted
}
  // The nodes agree with each other, and with all that they've ever sent.
  claim @servers.size == @controller.rollout.plan.wave_of.size
  claim @controller.timer.began_at <= @now
  claim every at, server in @servers { follows(server, at, @controller, @now) }
  claim every server in @servers { is_never_early(server, @controller) }
  claim every at, server in @servers {
    is_settled(server, @controller.rollout.plan.wave_of[at], @controller)
  }
  claim every sent in @network.log { sent.at <= @now and is_real(sent, @servers, @controller) }
  claim was_all_sent(@controller.evidence, @network.log, @now)
  claim was_all_sent(@controller.opening, @network.log, @controller.start_of(1))
  claim every passing in @controller.past {
    was_all_sent(passing.evidence, @network.log, passing.at)
  }

  // Rule 11: a server only counts as present on a report that it really sent.
  claim every server, asked_at in @controller.attendance.asked_at {
    spoke_between(server, @network.log, asked_at, @now)
  }
  claim took_only_present(@controller, @network.log)

  // Rule 12: a soak only starts once its servers really have the release.
  claim soaked_in_full(@controller, @network.log)

  // Rule 7: the controller waits for, and leaves behind, no more servers than the limit.
  claim if @controller.stage is :waiting | :partial {
    @controller.rollout.plan.left_after(@controller.wave).size
      <= (@controller.rollout.plan.fleet.policy.max_absent else 0)
  }

  // The servers' histories have just the successes and the failures that the story calls real.
  claim every kind, truth in @truth {
    truth.on_old.succeeded + truth.on_new.succeeded
        == @servers.sum(server => server.history.all_successes(kind))
      and truth.on_old.failed + truth.on_new.failed
        == @servers.sum(server => server.history.all_failures(kind))
  }

  // Rule 2: no crash makes the controller forget a report of the current step.
  claim every method {
    @controller.evidence.step > old @controller.evidence.step
      or (@controller.evidence.step == old @controller.evidence.step
        and @controller.evidence.has_seen_all(old @controller.evidence))
  }

  // Rule 8: once the controller has heard of a crash, no wave passes. It hears only of real ones.
  claim every method {
    (old @controller.crashes).is_empty()
      or (not @controller.crashes.is_empty() and @controller.past.size == old @controller.past.size)
  }

  claim every pair in @controller.crashes {
    @servers.get(pair.1) is some(server)
      and server.saved.crashes.has(Crash { kind: pair.0, release: @controller.rollout.release })
  }

  // Rule 6: nothing here goes behind the controller's back to undo a retreat or an ending.
  claim every method {
    @controller.wave >= old @controller.wave
      and @controller.rollout.carries_on(old @controller.rollout, old @controller.wave)
  }
  claim every method {
    old @controller.stage is :rolling | :waiting
      or @controller.stage == old @controller.stage
      or (old @controller.stage is :retreating and @controller.stage is :retreated)
  }

pub fn World.new(plan: Plan, release: Release, trouble: Trouble, seed: i128) -> World {
  claim identical(result.controller.rollout, Rollout { plan, release: release.name })

  fleet = plan.fleet
  World {
    controller: Controller.new(Rollout { plan, release: release.name }),
    servers: List.filled_by(fleet.hosts.size, server => Server.new(server, fleet.release)),
    network: Network.new<Message>(trouble.network, random.stream(seed, 0)),
    release,
    truth: List.filled(fleet.kinds.size, Truth {}),
    router: Router.new(fleet),
    rates: fleet.all_kinds().map(kind => fleet.rate(kind)),
    installed_at: List.filled<Int?>(fleet.hosts.size, none),
    serves_from: List.filled(fleet.hosts.size, 0),
    trouble,
    nodes: all_nodes(fleet),
    traffic_rng: random.stream(seed, 1),
    trouble_rng: random.stream(seed, 2),
  }
}

fn World.note(edit self, take event: Event) { @events.push((@now, event)) }

fn World.is_up(self, node: Node) -> Bool { @now >= (@down_until.get(node) else 0) }

// A retreat gets a wave's patience, from when it began or from when a node last came back.
fn World.keep_watching(edit self, from: Int) {
  @watch_until = max(@watch_until, from + @controller.rollout.plan.fleet.policy.patience_seconds)
}

// Wipes the node's memory, and keeps it down.
fn World.crash(edit self, node: Node, seconds: Int?) {
  match node {
    :controller => {}  // all that it knows is on disk
    :router => @router.crash()
    :server(server) => @servers[server].crash()
  }

  until = if seconds is some(length) { @now + length } else { Int.max_value() }
  @down_until[node] = max(until, @down_until.get(node) else 0)
  @note(:crashed(node, seconds))
}

fn World.make_trouble(edit self) {
  for outage in @trouble.outages.filter(outage => outage.at_second == @now) {
    @crash(outage.node, outage.seconds)
    if outage.seconds is some(length) { @keep_watching(from: @now + length) }
  }

  crashes = @trouble.crashes
  if crashes.per_hour == 0 { return }
  for node in copy @nodes {
    // A node that has just come back gets a second to work, or it might never.
    has_had_time = @now > (@down_until.get(node) else 0)
    if has_had_time and @trouble_rng.below(3600) < crashes.per_hour {
      @crash(node, 1 + @trouble_rng.below(crashes.max_seconds))
    }
  }
}

fn World.deliver_order(edit self, server: Int, order: Order, watch: fn(Action)) {
  proved require is_real_order(order, server, @controller, @now)

  can_install = not happens(edit @trouble_rng, @trouble.failed_install_percent)
  report = @servers[server].obey(order, can_install) else return
  is_new = report.release == @release.name
  @installed_at[server] = if is_new { @installed_at[server] else @now } else { none }
  watch(:reported(report))
  @network.send(@now, :report(report))
}

fn World.deliver(edit self, message: Message, watch: fn(Action)) {
  proved require any sent in @network.log { identical(sent.message, message) }
  claim every at, sent in old @network.log {
    at < @network.log.size and identical(@network.log[at], sent)
  }

  claim if message is :report(report) and @is_up(:controller) {
    @controller.knows_crashes_in(report)
  }

  match message {
    :order(server, order) => if @is_up(:server(server)) { @deliver_order(server, order, watch) }
    :report(report) => if @is_up(:controller) {
      watch(:heard(report))
      @controller.receive(report)
    }
    :steering(steering) => if @is_up(:router) { @router.obey(steering, @now) }
  }
}

fn World.count(edit self, server: Int, kind: Int, answer: Answer) {
  edit tally = if @installed_at[server] is none { @truth[kind].on_old } else { @truth[kind].on_new }
  if answer is :success { tally.succeeded += 1 } else { tally.failed += 1 }
  @servers[server].count(kind, answer)
}

fn World.serve(edit self, kind: Int, watch: fn(Action)) {
  server = @router.route(kind, @now, edit @traffic_rng)
  if not @is_up(:router) or not @is_up(:server(server)) or @now < @serves_from[server] {
    @truth[kind].unanswered += 1
    return
  }

  fault = if @installed_at[server] is some(at) {
    @release.strike(kind, @now - at, edit @traffic_rng)
  } else {
    none
  }

  usual = @controller.rollout.plan.fleet.kinds[kind].usual_failure_percent
  answer: Answer = match fault {
    some(:crash) => :crash
    some(:error) => :failure
    none => if happens(edit @traffic_rng, usual) { :failure } else { :success }
  }

  watch(:answered(server, kind, answer))
  @count(server, kind, answer)
  if answer is :crash {
    @crash(:server(server), reboot_seconds)
    @serves_from[server] = @now + reboot_seconds + listen_seconds
  }
}

fn World.decide(edit self) {
  // The controller is told the real time.
  claim @controller.wave == old @controller.wave or @controller.timer.began_at == @now
  claim every at, passing in @controller.past {
    at < old @controller.past.size or passing.at == @now
  }

  // No wave begins while too many old servers are absent.
  claim @controller.wave == old @controller.wave
    or (old @controller).missing(@now).size
      <= (@controller.rollout.plan.fleet.policy.max_absent else 0)

  spec before = @controller
  had_soak = @controller.timer.soak_ends_at is not none
  verdict = @controller.decide(@now)
  prove was_all_sent(@controller.opening, @network.log, @controller.start_of(1)) by {
    cases before.wave == 0
  }

  proof keeps_taking_only_present(@controller, before, @network.log, @now)
  if not had_soak and @controller.timer.soak_ends_at is some(end) {
    @note(:soaking(@controller.wave, end))
  }

  if verdict is some(decision) {
    if decision is :harmed(_, _, _) | :timed_out(_, _) | :lapsed(_) { @keep_watching(from: @now) }
    @note(:decided(decision))
  }
}

fn World.poll(edit self) {
  @decide()
  for server in 0..@servers.size {
    @network.send(@now, :order(server, @controller.order_for(server, @now)))
  }

  steering = steering_from(@controller, @now)
  for kind, route in steering.routes {
    if not @steered.has((@controller.wave, kind)) { @note(:steered(kind, route)) }
    @steered.add((@controller.wave, kind))
  }

  @network.send(@now, :steering(steering))
}

pub fn World.tick(edit self, watch: fn(Action)) {
  @make_trouble()
  arrived = @network.arrivals(@now)
  for message in arrived { @deliver(message, watch) }

  for kind in 0..@rates.size {
    for _ in 0..arrivals(edit @traffic_rng, @rates[kind]) { @serve(kind, watch) }
  }

  if @now % poll_seconds == 0 and @is_up(:controller) { @poll() }
  @now += 1
}

// Rule 7: what an outcome tells the operator about the servers.
pub spec fn World.bears_out(self, outcome: Outcome) -> Bool {
  rollout = @controller.rollout
  match outcome {
    :finished => every server in @servers { server.saved.release == rollout.release }
    :partial => {
      named = rollout.plan.left_after(@controller.wave)
      1 <= named.size <= (rollout.plan.fleet.policy.max_absent else 0)
        and every at, server in @servers {
          server.saved.release
            == if named.has(at) { rollout.plan.fleet.release } else { rollout.release }
        }
    }
    :retreated => every server in @servers { server.saved.release == rollout.plan.fleet.release }
    :stranded => every at, server in @servers {
      server.saved.release == rollout.plan.fleet.release or @controller.is_straggler(at)
    }
  }
}

pub fn World.outcome(self) -> Outcome? {
  claim if result is some(outcome) { @bears_out(outcome) }
  claim (result is some(:finished)) == (@controller.stage is :finished)
  claim (result is some(:partial)) == (@controller.stage is :partial)
  claim (result is some(:retreated)) == (@controller.stage is :retreated)

  match @controller.stage {
    :finished => :finished
    :partial => :partial
    :retreated => :retreated
    // With no stragglers left, the next poll ends the retreat.
    :retreating if @now > @watch_until and not @controller.stragglers().is_empty() => :stranded
    :rolling | :waiting | :retreating => none
  }
}

// The last second that was simulated.
pub fn World.ended_at(self) -> Int { @now - 1 }

pub fn World.run(edit self) -> Outcome {
  claim @bears_out(result)

  loop {
    if @outcome() is some(outcome) { return outcome }
    @tick(_ => {})
  }
}
