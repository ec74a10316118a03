// The roll call's search for a first wave. It can take a minute, and who is absent can change at
// every poll, so this keeps what each failure shows.
//
// That changes only how long an answer takes. A wave always comes from a search without exactly the
// absent servers, and that search is skipped only if it would find nothing:
// - A full search found no wave without some of them, and fewer servers can't do better.
// - The very same search gave up before, and it has no randomness.
import ./plan { Plan }
import ./planner { goes_around, max_search_steps, pick_first_wave }

// A guess is a search too, so one poll makes only this many. The next goes on from there.
const max_guesses = 8

pub type Search {
  steps: Int,                        // the most that one search may take
  dead_ends: List<List<Int>> = [],   // there's no first wave while all of one of these are absent
  given_up: Set<List<Int>> = Set(),  // each shows nothing about other absent servers

  // The latest guess at which absent servers are enough to make a dead end. It may be wrong, or not
  // tried yet. It's kept between polls so that `narrow` can resume, less any server that's back.
  suspects: Set<Int> = Set(),
}

pub fn Search.new(steps: Int = max_search_steps) -> Search { Search { steps } }

fn Search.is_ruled_out(self, absent: [Int]) -> Bool {
  away = Set.of(absent)
  @given_up.has(absent) or @dead_ends.any(servers => servers.all(server => away.has(server)))
}

fn Search.try_without(edit self, plan: Plan, absent: [Int]) -> Plan? {
  claim if result is some(picked) { goes_around(picked, plan, 1, absent) }

  if @is_ruled_out(absent) { return none }
  picked = pick_first_wave(plan, absent, @steps) catch _ {
    @given_up.add(absent)
    return none
  }

  if picked is none { @dead_ends.push(absent) }
  picked
}

// The absent servers that this first wave takes, or that leave one of its kinds with none to spare.
// This is only a hint at whom to suspect next, so a poor one just wastes a guess.
fn blockers(plan: Plan, absent: [Int]) -> List<Int> {
  away = Set.of(absent)
  short = plan.fleet.required_kinds().filter(kind => {
    present = plan.fleet.servers_of(kind).filter(server => not away.has(server))
    present.size < 2 or present.all(server => plan.is_upgraded(server, 1))
  })

  absent.filter(server => {
    plan.is_upgraded(server, 1) or short.any(kind => plan.fleet.hosts[server].serves(kind))
  })
}

// Looks for a dead end with just the absent servers that matter, which will hold as the others come
// and go. It searches as if only the suspects were absent. If that finds a wave, the absent servers
// that block it become suspects too, and the wave is thrown away. So all that this can add is
// a real search's failure, which is true whatever was guessed.
fn Search.narrow(edit self, plan: Plan, absent: [Int]) {
  var blocking = blockers(plan, absent)
  for _ in 0..max_guesses {
    @suspects.extend(blocking)
    guess = absent.filter(server => @suspects.has(server))
    @suspects = Set.of(guess)
    if blocking.is_empty() or guess == absent { return }
    blocking = blockers(@try_without(plan, guess) else return, absent)
  }
}

// Returns none if no safe first wave is found without the absent servers. The plan mustn't change.
pub fn Search.first_wave(edit self, plan: Plan, absent: [Int]) -> Plan? {
  claim if result is some(picked) { goes_around(picked, plan, 1, absent) }

  if not @dead_ends.is_empty() and not @is_ruled_out(absent) { @narrow(plan, absent) }
  @try_without(plan, absent)
}
