import ./samples { fleet_of }

// Where 1,100 requests of the first kind go.
fn Router.spread(self) -> [Int; 3] {
  var rng = random.new(1), counts = [0; 3]
  for _ in 0..1100 { counts[@route(0, edit rng)] += 1 }
  counts
}

test "requests follow the traffic mix" {
  counts = Router.new(fleet_of("a b A")).spread()
  expect 70 < counts[0] < 130 and counts[1] == 0
}
