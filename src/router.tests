import ./samples { fleet_of }

// Where 1,100 requests of the first kind go.
fn Router.spread(self, now: Int = 0) -> [Int; 3] {
  var rng = random.new(1), counts = [0; 3]
  for _ in 0..1100 { counts[@route(0, now, edit rng)] += 1 }
  counts
}

test "requests follow the traffic mix" {
  counts = Router.new(fleet_of("a b A")).spread()
  expect 70 < counts[0] < 130 and counts[1] == 0
}

fn toward_first(issued_at: Int) -> Steering {
  Steering {
    issued_at,
    routes: Map.of_pairs([(0, Route { percent: 50, trial: [0], control: [2] })]),
  }
}

test "steering moves traffic until its lease is up, and a repeat doesn't renew it" {
  var router = Router.new(fleet_of("a b A"))
  router.obey(toward_first(0), now: 1)
  router.obey(toward_first(0), now: 50)
  expect 500 < router.spread(now: 60)[0] < 600 and router.spread(now: 61)[0] < 130
}

test "late steering doesn't replace newer steering, even after a crash" {
  var router = Router.new(fleet_of("a b A"))
  router.obey(Steering { issued_at: 5, routes: Map() }, now: 6)
  router.crash()
  router.obey(toward_first(0), now: 7)
  expect router.spread(now: 7)[0] < 130
}

// The first kind's servers have these rates.
fn router_without(absent: [Int], rates: [u32; 3]) -> Router {
  var fleet = fleet_of("a a a")
  for server, rate in rates { fleet.hosts[server].traffic[0] = rate }
  var router = Router.new(fleet)
  router.obey(Steering { issued_at: 0, routes: Map(), absent }, now: 0)
  router
}

test "an absent server's traffic is shared by the others' rates, or evenly if those are all 0" {
  by_rate = router_without([1], [1, 500, 10]).spread()
  expect 70 < by_rate[0] < 130 and by_rate[1] == 0
  expect router_without([1], [0, 500, 10]).spread() == [0, 0, 1100]

  evenly = router_without([1], [0, 500, 0]).spread()
  expect 500 < evenly[0] < 600 and evenly[1] == 0
}

test "a kind whose servers are all absent is routed as usual" {
  expect router_without([0, 1, 2], [1, 0, 10]).spread() == router_without([], [1, 0, 10]).spread()
}

test "going around a server ends with the lease, a crash or newer steering" {
  usual = router_without([], [5, 5, 5]).spread()
  var crashed = router_without([1], [5, 5, 5]), updated = router_without([1], [5, 5, 5])
  expect crashed.spread(now: 59)[1] == 0 and crashed.spread(now: 60) == usual

  crashed.crash()
  updated.obey(Steering { issued_at: 5, routes: Map() }, now: 6)
  expect crashed.spread(now: 7) == usual and updated.spread(now: 7) == usual
}
