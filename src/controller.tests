import ./messages { Crash }
import ./plan { Plan }
import ./samples { fleet_of, report_of }
import ./steering { steering_from }

fn at_roll_call() -> Controller {
  plan = Plan.of(fleet_of("ab ab"), [1, 2]) else panic("that's safe")
  Controller.new(Rollout { plan, release: "new" })
}

// Its first wave began at second 0.
fn two_waves() -> Controller {
  var controller = at_roll_call()
  controller.receive(report_of(1, 0, "old", 0))
  expect controller.decide(0) is some(:began(1, []))
  controller
}

fn Controller.releases(self) -> List<Text> { [0, 1].map(server => @order_for(server, 0).release) }

fn Controller.hear_good_first_wave(edit self) {
  @receive(report_of(0, 1, "new", 10))
  @receive(report_of(1, 1, "old", 10))
}

test "each wave needs evidence of its own, and the last one finishes the rollout" {
  var controller = two_waves()
  expect controller.releases() == ["new", "old"]
  controller.hear_good_first_wave()
  expect controller.decide(5) is some(:passed(1, _, _)) and controller.releases() == ["new", "new"]

  controller.receive(report_of(0, 1, "new", 99))
  controller.receive(report_of(1, 1, "new", 99))
  expect controller.decide(10) is none

  for server in 0..2 { controller.receive(report_of(server, 2, "new", 10)) }
  expect controller.decide(15) is some(:passed(2, _, none)) and controller.stage == :finished
}

test "silence ends in a retreat, once the patience is used up" {
  var controller = two_waves()
  for now in 5..300 by 5 { expect controller.decide(now) is none }
  expect controller.decide(300) is some(:timed_out(1, _))
  expect controller.releases() == ["old", "old"]
}

test "a later wave gets no more than the patience either" {
  var controller = two_waves()
  controller.hear_good_first_wave()
  expect controller.decide(0) is some(:passed(1, _, _))
  for now in 5..300 by 5 { expect controller.decide(now) is none }
  expect controller.decide(300) is some(:timed_out(2, _))
}

test "the controller's own downtime doesn't use up the patience" {
  var controller = two_waves()
  controller.hear_good_first_wave()
  for now in 305..600 by 5 {
    expect controller.decide(now) is none and controller.wave == 1
  }

  expect controller.decide(600) is some(:timed_out(1, _))
}

test "more downtime than the patience ends a wave, and any harm is reported instead" {
  var controller = two_waves(), harmed = two_waves()
  expect controller.decide(310) is some(:lapsed(1))

  harmed.receive(report_of(0, 1, "new", 0, 50))
  harmed.receive(report_of(1, 1, "old", 50))
  expect harmed.decide(310) is some(:harmed(1, _, _))
}

test "downtime in the roll call has no limit, and doesn't count against wave 1" {
  var controller = at_roll_call()
  expect controller.decide(0) is none and controller.decide(9000) is none
  controller.receive(Report { ..report_of(1, 0, "old", 0), asked_at: 9000 })
  expect controller.decide(9005) is some(:began(1, [])) and controller.decide(9310) is none
}

test "a retreat outlasts good news, and ends when the servers confirm it" {
  var controller = two_waves()
  controller.receive(report_of(0, 1, "new", 0, 50))
  controller.receive(report_of(1, 1, "old", 50))
  expect controller.decide(5) is some(:harmed(1, _, _))

  controller.hear_good_first_wave()
  controller.receive(report_of(0, 2, "new", 0))
  expect controller.decide(10) is none and controller.stragglers() == [0]

  controller.receive(Report { ..report_of(0, 2, "old", 0), serial: 99 })
  expect controller.decide(15) is some(:restored) and controller.releases() == ["old", "old"]
}

test "a late report from an earlier wave still tells of its crash" {
  var controller = two_waves()
  controller.hear_good_first_wave()
  expect controller.decide(5) is some(:passed(1, _, _))

  for server in 0..2 { controller.receive(report_of(server, 2, "new", 20)) }
  crashes = [Crash { kind: 1, release: "new" }]
  controller.receive(Report { ..report_of(0, 1, "new", 10, 1), crashes })
  expect controller.decide(10) is some(:harmed(2, _, named)) and named.keys() == [(1, 0)]
}

test "a roll call that only wave 1 answers is called off, and no server is given the release" {
  var controller = at_roll_call()
  for now in 0..300 by 5 {
    controller.receive(Report { ..report_of(0, 0, "old", 0), serial: now, asked_at: now })
    expect controller.decide(now) is none and controller.releases() == ["old", "old"]
  }

  expect controller.decide(300) is some(:called_off(:uncovered([0, 1])))
    and controller.stage == :retreated
  expect controller.releases() == ["old", "old"]
}

// Each server goes in a wave of its own, in order. A report is fresh for 20 seconds.
fn going_around(servers: Str, max_absent: Size) -> Controller {
  var fleet = fleet_of(servers, max_wave: 1)
  fleet.policy.max_absent = max_absent
  fleet.policy.fresh_seconds = 20
  plan = Plan.of(fleet, fleet.all_servers().map(server => server + 1)) else panic("that's safe")
  Controller.new(Rollout { plan, release: "new" })
}

// These servers answer the last poll before `now`, with enough successes.
fn Controller.hear(edit self, servers: [Size], now: Int, failed: Size = 0) {
  for server in servers {
    order = @order_for(server, now - 5)
    report = report_of(server, order.step, order.release, 10, failed)
    @receive(Report { ..report, serial: now, asked_at: order.asked_at })
  }
}

fn Controller.poll(edit self, answering: [Size], now: Int) -> Decision? {
  @hear(answering, now)
  @decide(now)
}

test "every poll tells the router who is absent, old or upgraded, even in a retreat" {
  var controller = going_around("a a a", max_absent: 1)
  expect steering_from(controller, 0).absent == [0, 1, 2]
  expect controller.poll([0, 1], 5) is not none and steering_from(controller, 5).absent == [2]
  expect controller.poll([1], 25) is none and steering_from(controller, 25).absent == [0, 2]
  expect controller.poll([2], 900) is some(:lapsed(1))
  expect steering_from(controller, 900).absent == [0, 1]
  expect steering_from(two_waves(), 900).absent == []
}

// Wave 2 passed at second 25, and server 2 has never answered.
fn waiting_for_last() -> Controller {
  var controller = going_around("a a a", max_absent: 1)
  expect controller.poll([0, 1], 5) is some(:began(1, [2]))
  expect controller.poll([0, 1], 15) is some(:passed(1, _, some(:began(2, [2]))))
  expect controller.poll([0, 1], 25) is some(:passed(2, _, some(:waiting([2]))))
    and controller.stage == :waiting
  controller
}

test "the wait for the leftovers has one patience, which downtime neither uses up nor ends" {
  var controller = waiting_for_last()
  for now in 9030..9325 by 5 { expect controller.decide(now) is none }
  expect controller.decide(9325) is some(:stopped_waiting) and controller.stage == :partial
  expect controller.poll([0, 1, 2], 9330) is none and controller.order_for(2, 9330).release == "old"
}

test "a leftover that comes back gets a wave, even at the wait's last poll" {
  var controller = waiting_for_last()
  for now in 30..325 by 5 { expect controller.decide(now) is none }
  expect controller.poll([2], 325) is some(:began(3, []))
  expect controller.poll([0, 1, 2], 335) is some(:passed(3, _, _)) and controller.stage == :finished
}

test "harm in the wait comes first, even as a leftover comes back or the time runs out" {
  var controller = waiting_for_last()
  for now in 30..325 by 5 { expect controller.decide(now) is none }
  if each(true, false) {
    controller.receive(Report { ..report_of(2, 2, "old", 0), asked_at: 320 })
  }

  if each(true, false) {
    controller.hear([1], 325, failed: 900)
  } else {
    crashes = [Crash { kind: 0, release: "new" }]
    controller.receive(Report { ..report_of(0, 1, "new", 0), crashes })
  }

  expect controller.decide(325) is some(:harmed(2, _, _)) and controller.stragglers() == [0, 1]
}

// Wave 1 began at second 5, on server 0. The patience is 300 seconds.
fn with_soak(seconds: Size) -> Controller {
  var fleet = fleet_of("a a", max_wave: 1)
  fleet.policy.soak_seconds = seconds
  plan = Plan.of(fleet, [1, 2]) else panic("that's safe")
  var controller = Controller.new(Rollout { plan, release: "new" })
  expect controller.poll([1], 5) is some(:began(1, []))
  controller
}

test "a soak can start as the patience ends, and the wave then has one poll in which to pass" {
  var controller = with_soak(12)
  for now in 10..305 by 5 { expect controller.poll([1], now) is none }
  expect controller.poll([0], 305) is none and controller.timer.soak_ends_at == 317
  for now in [310, 315] { expect controller.decide(now) is none }

  var unheard = copy controller
  expect controller.decide(320) is some(:passed(1, _, _)) and controller.timer.soak_ends_at is none
  expect unheard.decide(400) is some(:timed_out(1, _))
}

test "a soak starts on a report of any age, but not on one of the old release" {
  var controller = with_soak(100)
  controller.receive(Report { ..report_of(0, 1, "old", 0), asked_at: 5 })
  expect controller.decide(10) is none and controller.timer.soak_ends_at is none

  controller.receive(Report { ..report_of(0, 1, "new", 1), asked_at: 10 })
  expect controller.decide(200) is none and controller.timer.soak_ends_at == 300
}

test "soaking isn't downtime, but the polls that are missed in a soak are" {
  var controller = with_soak(1000)
  for now in 10..=500 by 5 { expect controller.poll([0, 1], now) is none }
  expect controller.poll([0, 1], 805) is none
  expect controller.poll([0, 1], 815) is some(:lapsed(1))
}

test "failures that are too old to pass on still hold a wave" {
  var controller = with_soak(1000)
  for now in 10..=1010 by 5 {
    controller.receive(Report { ..report_of(0, 1, "new", now, 11), asked_at: now - 5 })
    controller.receive(Report { ..report_of(1, 1, "old", now / 10), asked_at: now - 5 })
    expect controller.decide(now) is none
  }
}
