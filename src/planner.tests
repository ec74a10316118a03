import random
import ./fleet { Host, Kind, Policy }
import ./samples { fleet_of }

test "waves start with the lightest server, double, and end with the last old server" {
  expect make_plan(fleet_of("A A a A A A A A A", 3)).wave_of == [2, 2, 1, 3, 3, 3, 4, 4, 5]
}

test "the first wave reaches a rare kind, whatever its server's load" {
  expect make_plan(fleet_of("a a Ab AB")).members(1) == [2]
}

test "the search goes back on a choice that leaves no way to finish" {
  expect make_plan(fleet_of("abcd abe cdf abe cdf")).members(1) == [1, 2]
}

test "the first wave drops a server that later choices made needless" {
  expect make_plan(fleet_of("ab ac bd A B C C C D D D", 3)).members(1) == [1, 2]
}

test "a fleet that can't be rolled out safely is refused" {
  expect make_plan(fleet_of("ab a")) fails Refusal.one_server(1)
  expect make_plan(fleet_of("b b")) fails Refusal.no_traffic(0)
  expect make_plan(fleet_of("ab bc ac", 3)) fails Refusal.no_first_wave
  expect make_plan(fleet_of("a a b b c c", 2)) fails Refusal.no_first_wave
  expect make_plan(fleet_of("a a b b c c", 3), search_steps: 2) fails Refusal.search_too_long
}

test "a plan can't put all of a required kind's servers first" {
  expect Plan.of(fleet_of("ab ab a"), [1, 1, 2]) is none
}

test "a wave's own servers are its witnesses, unless none serves the kind" {
  plan = Plan.of(fleet_of("ab a ab"), [1, 2, 3]) else panic("that's safe")
  expect plan.witnesses(0, 2) == [1] and plan.witnesses(1, 2) == [0]
}

// Each pair of servers shares a kind that's theirs alone. A wave can be of any size.
fn fleet_of_pairs(servers: Size, pairs: [(Int, Int)]) -> Fleet {
  var hosts = List.filled_by(servers, at => Host { name: "server{at}", traffic: Map() })
  for kind, (one, other) in pairs {
    for server in [one, other] { hosts[server].traffic[kind] = 60 }
  }

  kinds = List.filled_by(pairs.size, kind => Kind { name: "kind{kind}", evidence: 10 })
  Fleet { release: "old", policy: Policy { max_wave: 1000 }, kinds, hosts }
}

test "a ring of servers, each sharing a kind with the next, starts with every other one" {
  var pairs = List.filled_by(200, server => (server, (server + 1) % 200)), rng = random.new(1)
  rng.shuffle(edit pairs)
  expect make_plan(fleet_of_pairs(200, pairs)).members(1).size == 100
}

test "kinds with two servers each need no long search, if they have a first wave" (seed: u32) {
  // Each kind has an even server and an odd one, so the even ones make a first wave.
  var rng = random.new(seed)
  half = 1 + rng.below(50)
  pairs = List.filled_by(1 + rng.below(100), _ => (2 * rng.below(half), 2 * rng.below(half) + 1))

  // That's one look at each server for each kind.
  plan = make_plan(fleet_of_pairs(2 * half, pairs), search_steps: 2 * half * pairs.size)
  expect pairs.all(((one, other)) => (plan.wave_of[one] == 1) != (plan.wave_of[other] == 1))
}

// Tries every set of servers as the first wave.
fn has_first_wave(fleet: Fleet) -> Bool {
  servers = fleet.all_servers()
  for bits in 0..(1 << servers.size) {
    inside = servers.filter(server => ((bits >> server) & 1) == 1)
    outside = servers.filter(server => not inside.has(server))
    is_split = fleet.all_kinds().all(kind => {
      inside.any(server => fleet.hosts[server].traffic.has(kind))
        and outside.any(server => fleet.hosts[server].traffic.has(kind))
    })

    if is_split and inside.size <= fleet.policy.max_wave { return true }
  }

  false
}

type KindBits = Int where 1 <= it < 32
type WaveLimit = u32 where 1 <= it <= 4

fn fleet_of_mixes(mixes: [KindBits], max_wave: WaveLimit) -> Fleet {
  var words = ""
  for bits in mixes {
    for at, letter in "abcde".bytes {
      if ((bits >> at) & 1) == 1 { words.push_char(Char(letter)) }
    }

    words.add(" ")
  }

  fleet_of(words, max_wave)
}

test "there's a plan whenever a first wave exists" (mixes: [KindBits; 7], max_wave: WaveLimit) {
  fleet = fleet_of_mixes(mixes, max_wave)
  plan = make_plan(fleet) catch _ {
    expect not has_first_wave(fleet)
    return
  }

  expect plan.wave_of.all(wave => wave >= 1)
  for wave in 1..=plan.last_wave() { expect 1 <= plan.members(wave).size <= max_wave }
  for kind in fleet.all_kinds() {
    expect not plan.witnesses(kind, 1).is_empty() and not plan.unchanged(kind, 1).is_empty()
  }

  // A kind loses its last old server only when every old server that's left is some kind's last.
  for wave in 2..=plan.last_wave() {
    if fleet.all_kinds().all(kind => plan.unchanged(kind, wave).size > 0) { continue }
    for server, its_wave in plan.wave_of {
      expect its_wave < wave
        or fleet.all_kinds().any(kind => plan.unchanged(kind, wave - 1) == [server])
    }
  }
}

test "with nobody absent, the waves are picked as planned" (
  mixes: [KindBits; 12],
  max_wave: WaveLimit,
) {
  planned = make_plan(fleet_of_mixes(mixes, max_wave)) catch _ { return }
  var plan = pick_first_wave(planned, []) else panic("the plan has one")
  for wave in 2..=planned.last_wave() { plan = pick_later_wave(plan, wave, []) }
  expect plan.wave_of == planned.wave_of
}

test "a first wave is picked whenever the present servers have one" (
  mixes: [KindBits; 8],
  max_wave: WaveLimit,
  bits: [u8; 2],
) {
  fleet = fleet_of_mixes(mixes, max_wave)
  planned = make_plan(fleet) catch _ { return }
  absent = fleet.all_servers().filter(server => (((bits[0] & bits[1]) >> server) & 1) == 1)
  present = fleet.all_servers().filter(server => not absent.has(server))
  picked = pick_first_wave(planned, absent)
  expect (picked is not none)
    == has_first_wave(Fleet { ..fleet, hosts: present.map(at => fleet.hosts[at]) })

  plan = picked else return
  expect plan.members(1).size <= max_wave and plan.members(1).all(at => present.has(at))
  for kind in fleet.all_kinds() {
    expect not plan.witnesses(kind, 1).is_empty()
      and plan.unchanged(kind, 1).any(at => present.has(at))
  }
}

test "a kind's last present server goes in the closing waves, and one that's back can be picked" {
  var plan = make_plan(fleet_of("ab ab ab A A"))
  expect plan.members(2) == [1, 3]

  plan = pick_later_wave(plan, 2, absent: [2])
  expect plan.members(2) == [3, 4]
  expect pick_later_wave(plan, 3, absent: [2]).members(3) == [1]
  expect pick_later_wave(plan, 3, absent: [1]).members(3) == [2]
}
