import ./samples { fleet_of }

test "a fault strikes only its own kind, and only after its delay" {
  source = `{"name": "new", "faults": [{"client": "kind1", "percent": 100, "after_seconds": 30}]}`
  release = Release.parse(source, fleet_of("ab"))
  var rng = random.new(1)
  expect release.strike(1, 30, edit rng) == Effect.error
  expect release.strike(1, 29, edit rng) is none and release.strike(0, 30, edit rng) is none
}

test "a fault that crashes isn't hidden by one that's listed before it" {
  release = Release.of(fleet_of("a"), "new", [
    Fault { client: "kind0", percent: 100 },
    Fault { client: "kind0", percent: 100, effect: :crash, after_seconds: 30 },
  ])

  var rng = random.new(1)
  expect release.strike(0, 29, edit rng) == Effect.error
  expect release.strike(0, 30, edit rng) == Effect.crash
}

type Tenths = Int where 0 <= it <= 10

test "each fault hits its own share of the requests" (drawn: [(Tenths, Effect); 3]) {
  var faults = List<Fault>(), uncrashed = 1.0, unharmed = 1.0
  for (tenths, effect) in drawn {
    faults.push(Fault { client: "kind0", percent: Percent.units(1000 * tenths), effect })
    misses = 1.0 - F64(tenths) / 10.0
    unharmed *= misses
    if effect is :crash { uncrashed *= misses }
  }

  release = Release.of(fleet_of("a"), "new", faults)
  var rng = random.new(1)
  effects = List.filled_by(10_000, _ => release.strike(0, 0, edit rng))
  expect (F64(effects.count(effect => effect is none)) - 10_000.0 * unharmed).abs() < 250.0
  expect (F64(effects.count(effect => effect is not some(:crash))) - 10_000.0 * uncrashed).abs()
    < 250.0
}

test "a release needs a new name, and faults of known kinds" {
  expect Release.of(fleet_of("a"), "old", []) fails Invalid {
    message: "the fleet already runs old",
  }

  expect Release.of(fleet_of("a"), "new", [Fault { client: "fax", percent: 1 }]) fails Invalid {
    ..,
  }
}
