// Small fleets for the other tests.
import ./fleet { Fleet, Host, Kind, Policy, Positive }

// Each word of `servers` is a server, and lists its kinds as letters from a. A small letter is 60
// requests a minute, and a capital is 600. Every kind needs 10 successes.
pub fn fleet_of(servers: Str, max_wave: Positive = 2) -> Fleet {
  var kinds = List<Kind>(), hosts = List<Host>()
  for word in servers.words() {
    var traffic = Map<Int, u32>()
    for letter in word.bytes {
      kind = Int(letter.lower_ascii() - 'a')
      traffic[kind] = if letter is 'a'..='z' { 60 } else { 600 }
      while kinds.size <= kind { kinds.push(Kind { name: "kind{kinds.size}", evidence: 10 }) }
    }

    hosts.push(Host { name: "server{hosts.size}", traffic })
  }

  Fleet { release: "old", policy: Policy { max_wave, patience_seconds: 300 }, kinds, hosts }
}
