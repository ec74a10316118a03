// The rules that a server follows. It counts in memory, and saves each report before it sends it,
// so a crash loses only requests that nobody has been told about.
import ./messages { Order, Report, Tally }

// How a request ended.
pub type Answer = success | failure | crash

pub data Success { step: Int, release: Text, kind: Int }

pub type Server {
  pub readonly saved: Report,             // on disk
  pub readonly tallies: Map<Int, Tally>,  // in memory
  pub readonly history: ProofOnly<List<Success>> = proof_only([]),
}
  // It never counts more successes than it really had, in this step and on this exact release.
  claim is_truthful(@tallies, @saved.step, @saved.release, @history)
  claim is_truthful(@saved.tallies, @saved.step, @saved.release, @history)

  // It never goes back to an earlier step, and keeps its release unless it's given an order.
  claim every method { @saved.step >= old @saved.step }
  claim every method except [obey] { @saved.release == old @saved.release }

  claim every method { @saved.server == old @saved.server }

  // Only an order can make it look fresher.
  claim every method except [obey] { @saved.asked_at == old @saved.asked_at }

pub spec fn is_truthful(
  tallies: Map<Int, Tally>,
  step: Int,
  release: Str,
  history: [Success],
) -> Bool {
  every kind, tally in tallies {
    tally.succeeded
      <= history.count(s => s.step == step and s.release == release and s.kind == kind)
  }
}

pub fn Server.new(server: Size, release: Str) -> Server {
  Server {
    saved: Report { server, serial: 0, step: 0, release, asked_at: 0, tallies: Map() },
    tallies: Map(),
  }
}

// Returns the report to send. If the install fails, the next order tries it again.
pub fn Server.obey(edit self, order: Order, can_install: Bool) -> Report? {
  claim (result is none) == (order.step < old @saved.step)
  claim if result is none { identical(self, old self) }
  claim if result is some(report) {
    identical(report, @saved)
      and report.step == order.step
      and report.asked_at == max(order.asked_at, old @saved.asked_at)
      and report.serial > old @saved.serial
      and report.release == if can_install { order.release } else { old @saved.release }
  }

  if order.step < @saved.step { return none }
  release = if can_install { order.release } else { @saved.release }
  if order.step != @saved.step or release != @saved.release { @tallies.clear() }
  @saved = Report {
    server: @saved.server,
    serial: @saved.serial + 1,
    step: order.step,
    release,
    asked_at: max(@saved.asked_at, order.asked_at),
    tallies: @tallies,
  }

  @saved
}

pub fn Server.count_success(edit self, kind: Int) {
  @tallies.get_or_insert(kind, Tally {}).succeeded += 1
  @history = proof_only(@history + [Success { step: @saved.step, release: @saved.release, kind }])
}

pub fn Server.count_failure(edit self, kind: Int) {
  @tallies.get_or_insert(kind, Tally {}).failed += 1
}

// If a request caused the crash, its kind is in the crash dump, and it counts as a failure. A
// release that crashes could otherwise report nothing but successes.
pub fn Server.crash(edit self, serving: Int? = none) {
  if serving is some(kind) { @saved.tallies.get_or_insert(kind, Tally {}).failed += 1 }
  @tallies = @saved.tallies
}
