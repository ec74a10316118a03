// What the audit expects of a wave that's picked from the present old servers. It shares nothing
// with the planner.
import ./fleet { Fleet }

fn count_serving(fleet: Fleet, servers: [Int], kind: Int) -> Int {
  servers.count(server => fleet.hosts[server].traffic.has(kind))
}

fn required(fleet: Fleet) -> List<Int> {
  fleet.all_kinds().filter(kind => fleet.kinds[kind].evidence > 0)
}

// Whether each required kind that has a present server would still have one.
fn leaves_each_kind_one(fleet: Fleet, present: [Int], taken: [Int]) -> Bool {
  required(fleet).all(kind => {
    count_serving(fleet, taken, kind) < max(count_serving(fleet, present, kind), 1)
  })
}

// Whether some safe first wave includes the servers that are `taken`.
pub fn has_first_wave(fleet: Fleet, present: [Int], taken: [Int] = []) -> Bool {
  if taken.size > fleet.policy.max_wave or not leaves_each_kind_one(fleet, present, taken) {
    return false
  }

  if required(fleet).any(kind => count_serving(fleet, present, kind) < 2) { return false }
  unmet =
    required(fleet).first_where(kind => count_serving(fleet, taken, kind) == 0) else return true
  present.any(server => {
    fleet.hosts[server].traffic.has(unmet) and has_first_wave(fleet, present, taken + [server])
  })
}

// `largest` is the size of the largest wave so far, and 0 for wave 1.
pub fn check_pick(fleet: Fleet, present: [Int], members: [Int], largest: Int) {
  expect not members.is_empty() and members.all(server => present.has(server))  // rule 11
  if largest == 0 {
    expect has_first_wave(fleet, present, members)
    expect required(fleet).all(kind => count_serving(fleet, members, kind) > 0)
    return
  }

  room = min(2 * largest, Int(fleet.policy.max_wave))
  if not present.any(server => leaves_each_kind_one(fleet, present, [server])) {
    expect members.size == min(room, present.size)  // a closing wave
    return
  }

  expect members.size <= room and leaves_each_kind_one(fleet, present, members)
  expect members.size == room or present.all(server => {
    members.has(server) or not leaves_each_kind_one(fleet, present, members + [server])
  })
}
