import random
import ./planner { make_plan }
import ./samples { fleet_of }

test "neither earlier searches nor wrong suspects change an answer" (seed: u32) {
  var rng = random.new(seed)
  mixes = List.filled_by(12, _ => ["a", "b", "c", "d", "e"].filter(_ => rng.below(2) == 0).join(""))
  fleet = fleet_of("abcde " + mixes.join(" "), max_wave: u32(1 + rng.below(3)))
  plan = make_plan(fleet) catch _ { return }

  var search = Search.new(), misled = Search.new()
  for _ in 0..40 {
    // The server that has every kind is usually absent.
    absent = fleet.all_servers().filter(server => rng.below(8) < if server == 0 { 7 } else { 2 })
    expected = pick_first_wave(plan, absent)?.wave_of
    expect search.first_wave(plan, absent)?.wave_of == expected

    misled.suspects = Set.of(fleet.all_servers().filter(_ => rng.below(2) == 0))
    expect misled.first_wave(plan, absent)?.wave_of == expected
  }
}

test "a dead end keeps only the servers that matter, and lasts until one of them is back" {
  plan = make_plan(fleet_of("abc abc ab bc ac ab bc ac", max_wave: 1))
  var search = Search.new()
  for other in 2..8 { expect search.first_wave(plan, [0, 1, other]) is none }
  expect search.dead_ends == [[0, 1, 2], [0, 1]]
  expect search.first_wave(plan, [0, 2, 3])?.members(1) == [1]
}

test "a search that gives up doesn't rule out a first wave with fewer servers" {
  plan = make_plan(fleet_of("ab ab ab ab", max_wave: 1))
  var search = Search.new(steps: 2)
  expect search.first_wave(plan, [0]) is none
  expect search.first_wave(plan, [0, 1])?.members(1) == [2]
}
