import ./planner { make_plan }
import ./release { Fault }
import ./samples { fleet_of }

fn world_of(servers: Str, faults: [Fault]) -> World {
  fleet = fleet_of(servers)
  World.new(make_plan(fleet), Release.of(fleet, "new", faults), Weather {}, 1)
}

fn World.all_run(self, release: Str) -> Bool {
  @servers.all(server => server.saved.release == release)
}

test "a sound release reaches every server" {
  var world = world_of("Ab Ab A A Ab", [])
  expect world.run() == :finished and world.all_run("new")
}

test "a release that breaks only the rare kind gets no further than the first wave" {
  var world = world_of("Ab Ab A A Ab", [
    Fault { client: "kind1", percent: 100, effect: each(:error, :crash) },
  ])
  expect world.run() == :retreated and world.all_run("old") and world.controller.wave == 1
  expect world.events.any(((_, event)) => event is :decided(:harmed(1, _)))
}

test "a fault that takes time to show is caught in a later wave" {
  var world = world_of("Ab Ab A A Ab", [Fault { client: "kind0", percent: 50, after_seconds: 20 }])
  expect world.run() == :retreated and world.all_run("old") and world.controller.wave > 1
}

test "steering gets evidence from a server that the kind would never reach" {
  var fleet = fleet_of("ab Ab")
  fleet.hosts[0].traffic[1] = 0
  var world = World.new(make_plan(fleet), Release.of(fleet, "new", []), Weather {}, 1)
  expect world.controller.rollout.plan.members(1) == [0]
  expect world.run() == :finished
}
