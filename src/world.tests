import ./release { Fault }
import ./samples { fleet_of, report_of, world_of }
import ./trouble { Outage }

fn World.all_run(self, release: Str) -> Bool {
  @servers.all(server => server.saved.release == release)
}

test "a sound release reaches every server" {
  var world = world_of(fleet_of("Ab Ab A A Ab"))
  expect world.run() == :finished and world.all_run("new")
}

test "a release that breaks only the rare kind gets no further than the first wave" {
  var world = world_of(fleet_of("Ab Ab A A Ab"), [
    Fault { client: "kind1", percent: 100, effect: each(:error, :crash) },
  ])
  expect world.run() == :retreated and world.all_run("old") and world.controller.wave == 1
  expect world.events.any(((_, event)) => event is :decided(:harmed(1, _, _)))
}

test "a server that crashes again as soon as it's back still follows the retreat" {
  fault = Fault { client: "kind0", percent: 100, effect: :crash, after_seconds: u32(each(0..5)) }
  var world = world_of(fleet_of("Ab Ab"), [fault])
  expect world.run() == :retreated and world.all_run("old")
  expect world.events.any(((_, event)) => event is :decided(:harmed(1, _, _)))
}

test "a fault that takes time to show is caught in a later wave" {
  var world =
    world_of(fleet_of("Ab Ab A A Ab"), [Fault { client: "kind0", percent: 50, after_seconds: 20 }])
  expect world.run() == :retreated and world.all_run("old") and world.controller.wave > 1
}

test "steering gets evidence from a server that the kind would never reach" {
  var fleet = fleet_of("ab Ab")
  fleet.hosts[0].traffic[1] = 0
  var world = world_of(fleet)
  expect world.controller.rollout.plan.members(1) == [0]
  expect world.run() == :finished
}

fn outage(node: Node, at_second: u32, seconds: u32?) -> Trouble {
  Trouble { outages: [Outage { node, at_second, seconds }] }
}

test "a rollout finishes, whichever node crashes and whenever" {
  node = each(Node.controller, Node.router, Node.server(0), Node.server(1))
  var world = world_of(fleet_of("ab ab"), trouble: outage(node, u32(each(0..30)), 100))
  expect world.run() == :finished and world.all_run("new")
}

test "a server that's down for too long causes a retreat, and follows it when it's back" {
  var world = world_of(fleet_of("ab ab"), trouble: outage(:server(0), 8, 2000))
  expect world.run() == :retreated and world.all_run("old")
}

test "a server that never comes back is named, and not taken to have retreated" {
  var world = world_of(fleet_of("ab ab"), trouble: outage(:server(0), 8, none))
  expect world.run() == :stranded and world.controller.stragglers() == [0]
}

test "a repeat after the controller's crash can't hide failures that it has heard of" {
  var world = world_of(fleet_of("ab ab"))
  for _ in 0..=5 {
    world.tick(_ => {})
  }

  expect world.controller.wave == 1

  early = [report_of(0, 1, "new", 10), report_of(1, 1, "old", 10)]
  for report in early[..] + [report_of(0, 1, "new", 10, 3)] { world.controller.receive(report) }
  expect world.controller.decide(10) is none

  world.crash(:controller, 1)
  for report in early { world.controller.receive(report) }
  expect world.controller.decide(15) is none
}

test "the controller's crash doesn't put the blame on healthy servers and kinds" {
  var trouble = outage(:server(1), 5, none)
  trouble.outages.push(Outage { node: :controller, at_second: 302, seconds: 2 })
  var world = world_of(fleet_of("ab ab a"), trouble: trouble)
  expect world.run() == :retreated
  expect world.events.any(((_, event)) => {
    event is :decided(:timed_out(1, review))
      and review.unconfirmed.is_empty()
      and review.findings.map(finding => finding.standing) == [:passed, :no_baseline]
  })
}

test "a server that has confirmed the retreat isn't called stranded after the controller's crash" {
  // The retreat begins at second 305. Server 0 confirms it and then dies, and server 1 is late.
  outages = [
    Outage { node: :server(1), at_second: 8, seconds: 400 },
    Outage { node: :server(0), at_second: 320, seconds: none },
    Outage { node: :controller, at_second: 340, seconds: 2 },
  ]

  var world = world_of(fleet_of("a b A B"), trouble: Trouble { outages })
  expect world.run() == :retreated and world.all_run("old")
}

test "a retreat isn't stranded if its last confirmation comes after the last poll in time" {
  var fleet = fleet_of("ab ab")
  fleet.policy.patience_seconds = 3
  var world = world_of(fleet)
  expect world.run() == :retreated and world.all_run("old")
}

test "a release that never installs gets no credit for the old one's successes" {
  var world = world_of(fleet_of("Ab Ab"), trouble: Trouble { failed_install_percent: 100 })
  expect world.run() == :retreated and world.controller.wave == 1
}

test "a kind that needs no evidence holds nothing up, but can still raise the alarm" {
  var fleet = fleet_of("aC AC b")
  for kind in 1..3 { fleet.kinds[kind].evidence = 0 }
  fleet.hosts[2].traffic[1] = 0
  var sound = world_of(fleet)
  expect sound.run() == :finished

  faults = [Fault { client: "kind2", percent: 100 }]
  var broken = world_of(fleet, faults)
  expect broken.run() == :retreated and broken.controller.wave == 1
}

test "a kind that fails as often on the old release doesn't stop the new one" {
  var fleet = fleet_of("AB AB AB")
  fleet.policy.tolerance_percent = 5
  fleet.kinds[1].usual_failure_percent = 30
  fleet.kinds[1].evidence = 1000
  var world = world_of(fleet)
  expect world.run() == :finished
}

test "a release that fails more, but within the tolerance, isn't taken for harmful" {
  var fleet = fleet_of("A A A")
  fleet.policy.tolerance_percent = 10
  fleet.kinds[0].evidence = 1500
  var world = world_of(fleet, [Fault { client: "kind0", percent: 7 }], seed: u32(each(1..=20)))
  expect world.run() == :finished
}

test "the largest evidence that a file can ask for ends in a retreat" {
  var fleet = fleet_of("ab ab")
  fleet.kinds[0].evidence = 4_294_967_295
  fleet.policy.fresh_seconds = 4_294_967_295
  fleet.policy.patience_seconds = 10
  var world = world_of(fleet)
  expect world.run() == :retreated
}
