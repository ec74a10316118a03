// Picks the waves. The first has just enough servers to meet every required kind, each later one is
// up to twice as large as the largest before it, and each kind's last old server goes at the end.
import ./fleet { Fleet }
import ./plan { Plan }

pub type Refusal = no_traffic(kind: Int) | one_server(kind: Int) | no_first_wave | search_too_long

// Finding a first wave is a set cover problem, so a contrived fleet could take years. A step is
// a look at one server, and this many take under a minute unless each has dozens of kinds.
pub const max_search_steps = 100_000_000

const unassigned = 0

// A plan that's being made. It only considers the required kinds.
type Draft {
  kinds_of: List<List<Int>>,  // for each server
  load: List<Int>,            // each server's requests a minute
  wave_of: List<Int>,
  servers_of: List<List<Int>>,  // for each kind
  old_left: List<Int>,          // how many of each kind's servers are unassigned
}

fn Draft.new(fleet: Fleet) -> Draft {
  required = fleet.required_kinds()
  servers_of = fleet.all_kinds().map(kind => fleet.servers_of(kind))
  Draft {
    kinds_of: fleet.hosts.map(host => required.filter(kind => host.serves(kind))),
    load: fleet.hosts.map(host => host.traffic.values().sum(rate => Int(rate))),
    wave_of: List.filled(fleet.hosts.size, unassigned),
    old_left: servers_of.map(servers => servers.size),
    servers_of,
  }
}

fn Draft.assign(edit self, server: Int, wave: Int) {
  @wave_of[server] = wave
  for kind in @kinds_of[server] { @old_left[kind] -= 1 }
}

fn Draft.unassign(edit self, server: Int) {
  @wave_of[server] = unassigned
  for kind in @kinds_of[server] { @old_left[kind] += 1 }
}

// Whether the server is still old, and every kind would have an old server without it.
fn Draft.can_spare(self, server: Int) -> Bool {
  @wave_of[server] == unassigned and @kinds_of[server].all(kind => @old_left[kind] > 1)
}

// How many kinds that the wave has yet to meet this server would add.
fn Draft.gain(self, server: Int, unmet: Set<Int>) -> Int {
  if unmet.is_empty() { 0 } else { @kinds_of[server].count(kind => unmet.has(kind)) }
}

// The best server adds the most kinds, and then puts the least traffic at risk.
fn Draft.rank(self, server: Int, unmet: Set<Int>) -> (Int, Int) {
  (-@gain(server, unmet), @load[server])
}

// The kind that the fewest candidates serve. Meeting it first makes a forced choice before other
// choices are built on top of a wrong one.
fn Draft.rarest(self, unmet: Set<Int>, candidates: [Int]) -> Int {
  var choices = List.filled(@servers_of.size, 0)
  for server in candidates {
    for kind in @kinds_of[server] { choices[kind] += 1 }
  }

  unmet.keys().min_by(kind => choices[kind]) else panic("some kind is unmet")
}

// Adds up to `room` of the candidates to the first wave, so that it meets the `unmet` kinds. If
// that can't be done, it changes nothing and returns false.
fn Draft.cover(edit self, unmet: Set<Int>, candidates: [Int], room: Int, edit steps: Int) -> Bool {
  if unmet.is_empty() { return true }
  if steps < candidates.size { fail Refusal.search_too_long }
  steps -= candidates.size

  var left = candidates.filter(server => @can_spare(server) and @gain(server, unmet) > 0)
  left.sort_by(server => @rank(server, unmet))
  best = left.first() else return false
  if @gain(best, unmet) * room < unmet.size { return false }

  rarest = @rarest(unmet, left)
  while left.first_where(server => @kinds_of[server].has(rarest)) is some(server) {
    @assign(server, 1)
    if @cover(unmet.difference(Set.of(@kinds_of[server])), left, room - 1, edit steps) {
      return true
    }

    // Any server with the same kinds would fail in the same way.
    @unassign(server)
    left.retain(other => @kinds_of[other] != @kinds_of[server])
  }

  false
}

// Takes out of the first wave each server whose kinds the others all meet.
fn Draft.trim_first_wave(edit self) {
  for server in 0..@wave_of.size {
    is_needed = @kinds_of[server].any(kind => @servers_of[kind].size - @old_left[kind] == 1)
    if @wave_of[server] == 1 and not is_needed { @unassign(server) }
  }
}

// Fills a later wave from `waiting`, and returns its size. It takes a kind's last old server only
// if no others were left when it began, so that there's something to compare with until the end.
fn Draft.fill(edit self, wave: Int, room: Int, required: [Int], edit waiting: List<Int>) -> Int {
  is_closing = not waiting.any(server => @can_spare(server))
  var unmet = Set.of(required)
  for size in 0..room {
    allowed = waiting.filter(server => is_closing or @can_spare(server))
    best = allowed.min_by(server => @rank(server, unmet)) else return size
    @assign(best, wave)
    waiting.retain(server => server != best)
    for kind in @kinds_of[best] { _ = unmet.swap_remove(kind) }
  }

  room
}

fn Draft.fill_first_wave(edit self, fleet: Fleet, search_steps: Int) {
  var steps = search_steps
  max_wave = Int(fleet.policy.max_wave)
  if not @cover(Set.of(fleet.required_kinds()), fleet.all_servers(), max_wave, edit steps) {
    fail Refusal.no_first_wave
  }

  @trim_first_wave()
}

fn room_after(largest: Int, fleet: Fleet) -> Int { min(2 * largest, Int(fleet.policy.max_wave)) }

pub fn make_plan(fleet: Fleet, search_steps: Int = max_search_steps) -> Plan {
  // Otherwise the first wave would be empty, and so would each one after it, for ever.
  require fleet.kinds.any(kind => kind.is_required())

  // Every rule reads its limits from the plan's fleet, so that has to be the operator's.
  claim if succeeds { identical(result.fleet, fleet) }

  var draft = Draft.new(fleet)
  required = fleet.required_kinds()
  for kind in required {
    if fleet.rate(kind) == 0 { fail Refusal.no_traffic(kind) }
    if draft.old_left[kind] == 1 { fail Refusal.one_server(kind) }
  }

  draft.fill_first_wave(fleet, search_steps)
  var waiting = fleet.all_servers().filter(server => draft.wave_of[server] == unassigned)
  var wave = 1, largest = fleet.hosts.size - waiting.size
  while not waiting.is_empty() {
    wave += 1
    largest = max(largest, draft.fill(wave, room_after(largest, fleet), required, edit waiting))
  }

  Plan.of(fleet, draft.wave_of) else panic("the first wave only takes servers that can be spared")
}

// Picks one wave again, with `fill`, from a fleet that has only the old servers that are present.
fn repick<E>(plan: Plan, wave: Int, absent: [Int], fill: fn(edit Draft, Fleet) fails E) -> Plan {
  away = Set.of(absent)
  present = plan.old_servers(wave - 1).filter(server => not away.has(server))
  fleet = Fleet { ..plan.fleet, hosts: present.map(server => plan.fleet.hosts[server]) }
  var draft = Draft.new(fleet)
  fill(edit draft, fleet)
  picked = fleet.all_servers().filter(at => draft.wave_of[at] == wave)
  plan.with_wave(wave, picked.map(at => present[at]))
}

pub spec fn goes_around(picked: Plan, plan: Plan, wave: Int, absent: [Int]) -> Bool {
  picked.agrees_with(plan, wave - 1)
    and every server, its in picked.wave_of { its != wave or not absent.has(server) }
}

// Returns none if there's no safe first wave without the absent servers, and fails if it gives up.
pub fn pick_first_wave(plan: Plan, absent: [Int], search_steps: Int = max_search_steps) -> Plan? {
  claim if succeeds and result is some(picked) { goes_around(picked, plan, 1, absent) }

  repick(
    plan,
    1,
    absent,
    (edit draft, fleet) => draft.fill_first_wave(fleet, search_steps),
  ) catch :no_first_wave {
    none
  }
}

// Some old server has to be present.
pub fn pick_later_wave(plan: Plan, wave: Int, absent: [Int]) -> Plan {
  require wave >= 2

  claim goes_around(result, plan, wave, absent)

  var sizes = Map<Int, Int>()
  for its in plan.wave_of {
    if its < wave { sizes.increment(its) }
  }

  room = room_after(sizes.values().max() else panic("wave 1 has a server"), plan.fleet)
  repick(plan, wave, absent, (edit draft, fleet) => {
    var waiting = fleet.all_servers()
    _ = draft.fill(wave, room, fleet.required_kinds(), edit waiting)
  })
}
