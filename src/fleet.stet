// What the operator knows before a rollout: the servers, their traffic and the evidence required.
// Everywhere else, a server or a client kind is named by its position in the Fleet.
import json { Json }

pub type Name = Text where is_name(it), "must be one word, with no control characters"
pub type Percent = Decimal(2) where 0 <= it <= 100
pub type Positive = u32 where it >= 1

// A Percent counts in hundredths, so this many of its units make a whole.
pub const units_in_whole = 10_000

// How often the controller asks each server for a report.
pub const poll_seconds = 5

pub data Policy is Json {
  max_wave: Positive,                 // the most servers in one wave
  tolerance_percent: Percent = 1,     // how many points more often the new release may fail
  patience_seconds: Positive = 1800,  // how long a wave may wait for its evidence
  fresh_seconds: Positive = 60,       // how long a report vouches that its server is alive
  max_absent: Size? = none,           // how many old servers the waves may go around
  soak_seconds: Size = 0,             // how long a wave runs the release before it may pass
} where fresh_seconds >= poll_seconds, "fresh_seconds can't be less than 5, the time between polls"

pub data Kind is Json {
  name: Name,
  evidence: u32,                       // the successful requests that each wave needs
  usual_failure_percent: Percent = 0,  // on any release: it never helps a wave pass
}

// `traffic` has the requests a minute for each kind that the server can serve, which may be 0.
pub data Host { name: Name, traffic: Map<Int, u32> }

pub data Fleet { release: Name, policy: Policy, kinds: List<Kind>, hosts: List<Host> }

// A file that's well formed, but doesn't make sense.
pub data Invalid { message: Text }

data HostEntry is Json { name: Name, traffic: Map<Text, u32> }

data FleetFile is Json {
  release: Name,
  policy: Policy,
  clients: List<Kind>,
  servers: List<HostEntry>,
}

fn is_name(text: Str) -> Bool {
  not text.is_empty() and text.char_list().all(c => not c.is_space() and not c.is_unsafe_to_print())
}

// Whether more old servers are absent than the waves may go around.
pub fn Policy.is_over_limit(self, absent: [Int]) -> Bool { absent.size > (@max_absent else 0) }

// A report is fresh if it answers an order from this second or later.
pub fn Policy.fresh_since(self, now: Int) -> Int { now - @fresh_seconds }

// How old a request may be when a wave passes on it. Only a soak lets a wave outlast this.
pub fn Policy.max_request_age(self) -> Int { 2 * Int(@patience_seconds) + poll_seconds }

pub fn Kind.is_required(self) -> Bool { @evidence > 0 }

pub fn Host.serves(self, kind: Int) -> Bool { @traffic.has(kind) }

// The requests a minute that this server usually gets from a kind.
pub fn Host.rate(self, kind: Int) -> Int { @traffic.get(kind) else 0 }

pub fn Fleet.rate(self, kind: Int) -> Int { @hosts.sum(host => host.rate(kind)) }

pub fn Fleet.all_servers(self) -> List<Int> {
  claim result == range_list(0, @hosts.size)

  List.filled_by(@hosts.size, server => server)
}

pub fn Fleet.all_kinds(self) -> List<Int> { List.filled_by(@kinds.size, kind => kind) }

// Each server that lists the kind, once.
pub spec fn Fleet.serving(self, kind: Int) -> List<Int> {
  range_list(0, @hosts.size).filter(at => @hosts.get(at) is some(host) and host.traffic.has(kind))
}

pub fn Fleet.servers_of(self, kind: Int) -> List<Int> {
  claim result == @serving(kind)

  @all_servers().filter(server => @hosts[server].serves(kind))
}

pub fn Fleet.required_kinds(self) -> List<Int> {
  @all_kinds().filter(kind => @kinds[kind].is_required())
}

pub fn Fleet.kind_named(self, name: Str) -> Int {
  @kinds.find_where(kind => kind.name == name)
    else fail Invalid { message: "there's no client kind named {name}" }
}

fn refuse_repeats(names: [Name], what: Str) {
  var seen = Set<Text>()
  for name in names {
    if seen.has(name) { fail Invalid { message: "two {what} are named {name}" } }
    seen.add(name)
  }
}

pub fn parse(source: [u8]) -> Fleet {
  file = json.decode_strict<FleetFile>(source)
  refuse_repeats(file.clients.map(kind => kind.name), "client kinds")
  refuse_repeats(file.servers.map(entry => entry.name), "servers")
  if file.servers.is_empty() { fail Invalid { message: "there are no servers" } }
  if not file.clients.any(kind => kind.is_required()) {
    fail Invalid { message: "no client kind requires any evidence" }
  }

  var fleet = Fleet { release: file.release, policy: file.policy, kinds: file.clients, hosts: [] }
  for entry in file.servers {
    var traffic = Map<Int, u32>()
    for name, rate in entry.traffic { traffic[fleet.kind_named(name)] = rate }
    fleet.hosts.push(Host { name: entry.name, traffic })
  }

  fleet
}
