// The cases that README.md lists as limits, where a rule stops. If one changes, so must README.md.
import ./release { Fault }
import ./samples { fleet_of, world_of }
import ./trouble { Trouble }
import ./world { World }

fn run_until(edit world: World, second: Int) {
  while world.now < second {
    world.tick(_ => {})
  }
}

test "wave 1 can begin and pass after a kind's old server has died, while its report is fresh" {
  fleet = fleet_of("A A")
  trouble = Trouble.parse(`{"outages": [{"node": "server1", "at_second": 12}]}`, fleet)
  var world = world_of(fleet, trouble: trouble)
  run_until(edit world, 16)
  expect world.controller.wave == 2

  early = Trouble.parse(`{"outages": [{"node": "server1", "at_second": 2}]}`, fleet)
  world = world_of(fleet, trouble: early)
  run_until(edit world, 7)
  expect world.servers[0].saved.release == "new"
}

test "a server can die after its report and still be picked" {
  var fleet = fleet_of("A A A", max_wave: 1)
  fleet.policy.max_absent = 1
  trouble = Trouble.parse(`{"outages": [{"node": "server1", "at_second": 3}]}`, fleet)
  var world = world_of(fleet, trouble: trouble)
  expect world.run() == :stranded and world.controller.stragglers() == [1]
}

test "a kind that needs no evidence can fail every request, if wave 1 takes all of its servers" {
  var fleet = fleet_of("ab A")
  fleet.kinds[1].evidence = 0
  var world = world_of(fleet, [Fault { client: "kind1", percent: 100 }])
  expect world.run() == :finished
  expect world.truth[1].on_new.failed > 0 and world.truth[1].on_new.succeeded == 0
}

test "a crash after the last wave's last report goes unheard" {
  fleet = fleet_of("A A")
  fault = Fault { client: "kind0", percent: 100, effect: :crash, after_seconds: 17 }
  var world = world_of(fleet, [fault])
  expect world.run() == :finished and world.truth[0].on_new.failed == 1
}
