import ./samples { fleet_of }

// Where 1,100 requests of the first kind go.
fn Router.spread(self, now: Int = 0) -> [Int; 3] {
  var rng = random.new(1), counts = [0; 3]
  for _ in 0..1100 { counts[@route(0, now, edit rng)] += 1 }
  counts
}

test "requests follow the traffic mix" {
  counts = Router.new(fleet_of("a b A")).spread()
  expect 70 < counts[0] < 130 and counts[1] == 0
}

fn toward_first(issued_at: Int) -> Steering {
  Steering {
    issued_at,
    routes: Map.of_pairs([(0, Route { percent: 50, trial: [0], control: [2] })]),
  }
}

test "steering moves traffic until its lease is up, and a repeat doesn't renew it" {
  var router = Router.new(fleet_of("a b A"))
  router.obey(toward_first(0), now: 1)
  router.obey(toward_first(0), now: 50)
  expect 500 < router.spread(now: 60)[0] < 600 and router.spread(now: 61)[0] < 130
}

test "late steering doesn't replace newer steering, even after a crash" {
  var router = Router.new(fleet_of("a b A"))
  router.obey(Steering { issued_at: 5, routes: Map() }, now: 6)
  router.crash()
  router.obey(toward_first(0), now: 7)
  expect router.spread(now: 7)[0] < 130
}
