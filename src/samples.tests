// Small fleets, reports and worlds for the other tests.
import ./fleet { Fleet, Host, Kind, Name, Policy, Positive }
import ./messages { Report, Tally }
import ./planner { make_plan }
import ./release { Fault, Release }
import ./trouble { Trouble }
import ./world { World }

// Each word of `servers` is a server, and lists its kinds as letters from a. A small letter is 60
// requests a minute, and a capital is 600. Every kind needs 10 successes.
pub fn fleet_of(servers: Str, max_wave: Positive = 2) -> Fleet {
  var kinds = List<Kind>(), hosts = List<Host>()
  for word in servers.words() {
    var traffic = Map<Int, u32>()
    for letter in word.bytes {
      kind = Int(letter.lower_ascii() - 'a')
      traffic[kind] = if letter is 'a'..='z' { 60 } else { 600 }
      while kinds.size <= kind { kinds.push(Kind { name: "kind{kinds.size}", evidence: 10 }) }
    }

    hosts.push(Host { name: "server{hosts.size}", traffic })
  }

  Fleet { release: "old", policy: Policy { max_wave, patience_seconds: 300 }, kinds, hosts }
}

// A report that has the same tally for the first two kinds.
pub fn report_of(
  server: Size,
  step: Int,
  release: Str,
  succeeded: Size,
  failed: Size = 0,
) -> Report {
  tally = Tally { succeeded, failed }
  tallies = Map.of_pairs([(0, tally), (1, tally)])
  Report { server, serial: tally.total(), step, release, asked_at: 0, tallies }
}

// A world at second 0, which is to roll out a release with these faults.
pub fn world_of(
  fleet: Fleet,
  faults: [Fault] = [],
  trouble: Trouble = Trouble {},
  seed: u32 = 1,
  release: Name = "new",
) -> World {
  World.new(make_plan(fleet), Release.of(fleet, release, faults), trouble, seed)
}
