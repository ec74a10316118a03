// Runs the nodes against each other, a second at a time. A seed decides everything that happens.
import random { Rng }
import ./chance { arrivals, happens }
import ./controller { Controller, Decision }
import ./fleet { poll_seconds }
import ./gate { Rollout }
import ./messages { Order, Report, Route, Steering, Tally }
import ./network { Network, Weather }
import ./plan { Plan }
import ./release { Release }
import ./router { Router }
import ./server { Server }

type Message = order(server: Int, Order) | report(Report) | steering(Steering)

pub type Event = decided(Decision) | steered(kind: Int, Route)

// What really happened to one kind's requests, whatever the controller heard.
pub data Truth { on_old: Tally = Tally {}, on_new: Tally = Tally {} }

pub type Outcome = finished | retreated

pub type World {
  pub readonly now: Int = 0,
  pub readonly controller: Controller,
  pub readonly servers: List<Server>,
  pub readonly network: Network<Message>,
  pub readonly release: Release,
  pub readonly truth: List<Truth>,
  pub readonly events: List<(Int, Event)> = [],
  router: Router,
  rates: List<Int>,          // each kind's requests a minute
  installed_at: List<Int?>,  // for each server, while it has the new release
  traffic_rng: Rng,
  steered: Set<(Int, Int)> = Set(),  // each wave and kind whose steering has been noted
}

pub fn World.new(plan: Plan, release: Release, weather: Weather, seed: i128) -> World {
  fleet = plan.fleet
  World {
    controller: Controller.new(Rollout { plan, release: release.name }),
    servers: List.filled_by(fleet.hosts.size, server => Server.new(server, fleet.release)),
    network: Network.new<Message>(weather, random.stream(seed, 0)),
    release,
    truth: List.filled(fleet.kinds.size, Truth {}),
    router: Router.new(fleet),
    rates: fleet.all_kinds().map(kind => fleet.rate(kind)),
    installed_at: List.filled<Int?>(fleet.hosts.size, none),
    traffic_rng: random.stream(seed, 1),
  }
}

fn World.note(edit self, take event: Event) { @events.push((@now, event)) }

fn World.deliver_order(edit self, server: Int, order: Order) {
  report = @servers[server].obey(order, can_install: true) else return
  is_new = report.release == @release.name
  @installed_at[server] = if is_new { @installed_at[server] else @now } else { none }
  @network.send(@now, :report(report))
}

fn World.deliver(edit self, message: Message) {
  match message {
    :order(server, order) => @deliver_order(server, order)
    :report(report) => @controller.receive(report)
    :steering(steering) => @router.obey(steering, @now)
  }
}

fn World.serve(edit self, kind: Int) {
  server = @router.route(kind, @now, edit @traffic_rng)
  installed_at = @installed_at[server]
  fault = if installed_at is some(at) {
    @release.strike(kind, @now - at, edit @traffic_rng)
  } else {
    none
  }

  usual = @controller.rollout.plan.fleet.kinds[kind].usual_failure_percent
  edit tally = if installed_at is none { @truth[kind].on_old } else { @truth[kind].on_new }
  if fault is none and not happens(edit @traffic_rng, usual) {
    tally.succeeded += 1
    @servers[server].count_success(kind)
    return
  }

  tally.failed += 1
  if fault is some(:crash) {
    @servers[server].crash(serving: kind)
  } else {
    @servers[server].count_failure(kind)
  }
}

fn World.poll(edit self) {
  if @controller.decide(@now) is some(decision) { @note(:decided(decision)) }
  for server in 0..@servers.size {
    @network.send(@now, :order(server, @controller.order_for(server, @now)))
  }

  steering = @controller.steering(@now)
  for kind, route in steering.routes {
    if not @steered.has((@controller.wave, kind)) { @note(:steered(kind, route)) }
    @steered.add((@controller.wave, kind))
  }

  @network.send(@now, :steering(steering))
}

pub fn World.tick(edit self) {
  for message in @network.arrivals(@now) { @deliver(message) }
  for kind in 0..@rates.size {
    for _ in 0..arrivals(edit @traffic_rng, @rates[kind]) { @serve(kind) }
  }

  if @now % poll_seconds == 0 { @poll() }
  @now += 1
}

pub fn World.outcome(self) -> Outcome? {
  match @controller.stage {
    :finished => :finished
    :retreated => :retreated
    :rolling | :retreating => none
  }
}

pub fn World.run(edit self) -> Outcome {
  loop {
    if @outcome() is some(outcome) { return outcome }
    @tick()
  }
}
