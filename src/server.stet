// The rules that a server follows. It counts in memory, and saves each report before it sends it,
// so a crash loses only requests that nobody has been told about.
import ./messages { Crash, Order, Report, Tally }

// How a request ended.
pub type Answer = success | failure | crash

// `serial` and `asked_at` are those of the last report before the request.
pub data Request { step: Int, release: Text, serial: Int, asked_at: Int, kind: Int, answer: Answer }

// Every request that a server has answered, each in just one of these lists.
pub spec data History {
  saved: List<Request> = [],
  unsaved: List<Request> = [],  // since the last report or crash
  lost: List<Request> = [],     // those that were unsaved when it crashed
}

pub type Server {
  pub readonly saved: Report,             // on disk
  pub readonly tallies: Map<Int, Tally>,  // in memory
  pub readonly history: ProofOnly<History> = proof_only(History {}),
}
  // It counts exactly the successes and failures that it had in this step and on this release,
  // apart from those that a crash lost.
  claim is_exact(@tallies, @saved.step, @saved.release, @history.saved + @history.unsaved)
  claim is_exact(@saved.tallies, @saved.step, @saved.release, @history.saved)
  claim every request in @history.saved {
    request.step <= @saved.step and request.serial <= @saved.serial
  }
  claim every request in @history.unsaved {
    request == request_after(@saved, request.kind, request.answer)
  }

  // Only a crash loses a request, and never the one that caused it.
  claim every method except [crash] { @history.lost == old @history.lost }
  claim every request in @history.lost + @history.unsaved { request.answer is not :crash }

  // It reports every crash that a request has ever caused, and no other.
  claim every crash: Crash { @saved.crashes.has(crash) == @history.has_crash(crash) }

  // It never goes back to an earlier step, and keeps its release unless it's given an order.
  claim every method { @saved.step >= old @saved.step }
  claim every method except [obey] { @saved.release == old @saved.release }

  claim every method { @saved.server == old @saved.server }

  // What lay behind a report never changes.
  claim every method { @saved.serial >= old @saved.serial }
  claim every method {
    every serial: Int {
      serial > old @saved.serial or @history.saved_by(serial) == (old @history).saved_by(serial)
    }
  }

  // Only an order can make it look fresher.
  claim every method except [obey] { @saved.asked_at == old @saved.asked_at }

pub spec fn successes(requests: [Request], step: Int, release: Str, kind: Int) -> Int {
  requests.count(request => request.is_of(step, release, kind) and request.answer is :success)
}

pub spec fn failures(requests: [Request], step: Int, release: Str, kind: Int) -> Int {
  requests.count(request => request.is_of(step, release, kind) and request.answer is not :success)
}

pub spec fn Request.is_of(self, step: Int, release: Str, kind: Int) -> Bool {
  @step == step and @release == release and @kind == kind
}

pub spec fn History.served(self) -> List<Request> { @saved + @unsaved + @lost }

pub spec fn History.all_successes(self, kind: Int) -> Int {
  @served().count(request => request.kind == kind and request.answer is :success)
}

pub spec fn History.all_failures(self, kind: Int) -> Int {
  @served().count(request => request.kind == kind and request.answer is not :success)
}

pub spec fn History.has_crash(self, crash: Crash) -> Bool {
  any request in @saved {
    request.answer is :crash and request.kind == crash.kind and request.release == crash.release
  }
}

pub spec fn History.plus(self, request: Request) -> History {
  if request.answer is :crash {
    History { ..self, saved: @saved + [request] }
  } else {
    History { ..self, unsaved: @unsaved + [request] }
  }
}

pub spec fn History.saved_by(self, serial: Int) -> List<Request> {
  @saved.filter(request => request.serial < serial)
}

pub spec fn is_exact(
  tallies: Map<Int, Tally>,
  step: Int,
  release: Str,
  requests: [Request],
) -> Bool {
  every kind: Int {
    (tallies.get(kind)?.succeeded else 0) == successes(requests, step, release, kind)
      and (tallies.get(kind)?.failed else 0) == failures(requests, step, release, kind)
  }
}

pub spec fn request_after(last: Report, kind: Int, answer: Answer) -> Request {
  Request {
    step: last.step,
    release: last.release,
    serial: last.serial,
    asked_at: last.asked_at,
    kind,
    answer,
  }
}

// Whether it has served on this release during this step, and then changed to another.
pub spec fn Server.has_left(self, step: Int, release: Str) -> Bool {
  step == @saved.step
    and release != @saved.release
    and any request in @history.saved { request.step == step and request.release == release }
}

// Whether the report has exactly what this server had saved when it reached that serial number,
// and no request since then looks older than the report.
pub spec fn Server.bears_out(self, report: Report) -> Bool {
  report.serial <= @saved.serial
    and is_exact(report.tallies, report.step, report.release, @history.saved_by(report.serial))
    and report.asked_at <= @saved.asked_at
    and every request in @history.saved {
      request.serial < report.serial or request.asked_at >= report.asked_at
    }
}

pub fn Server.new(server: Size, release: Str) -> Server {
  Server {
    saved: Report { server, serial: 0, step: 0, release, asked_at: 0, tallies: Map() },
    tallies: Map(),
  }
}

// Returns the report to send. If the install fails, the next order tries it again.
pub fn Server.obey(edit self, order: Order, can_install: Bool) -> Report? {
  // It counts from nothing on each release, so a step mustn't send it back to one that it has left.
  proved require not @has_left(order.step, order.release)

  claim (result is none) == (order.step < old @saved.step)
  claim if result is none { identical(self, old self) }
  claim if result is some(report) {
    identical(report, @saved)
      and report.step == order.step
      and report.asked_at == max(order.asked_at, old @saved.asked_at)
      and report.serial > old @saved.serial
      and report.release == if can_install { order.release } else { old @saved.release }
  }

  claim if result is some(report) { @bears_out(report) }
  claim if result is not none {
    @history.saved == old @history.saved + old @history.unsaved and @history.unsaved.size == 0
  }

  if order.step < @saved.step { return none }
  release = if can_install { order.release } else { @saved.release }
  if order.step != @saved.step or release != @saved.release { @tallies.clear() }
  @saved = Report {
    server: @saved.server,
    serial: @saved.serial + 1,
    step: order.step,
    release,
    asked_at: max(@saved.asked_at, order.asked_at),
    tallies: @tallies,
    crashes: @saved.crashes,
  }

  @history = proof_only(History { saved: @history.saved + @history.unsaved, lost: @history.lost })
  @saved
}

// If a request causes a crash, its kind is in the crash dump, so it's saved, as a crash and as a
// failure. A release that crashes could otherwise report nothing but successes.
pub fn Server.count(edit self, kind: Int, answer: Answer) {
  claim @history == (old @history).plus(request_after(@saved, kind, answer))
  claim every other: Int {
    @history.all_successes(other) - (old @history).all_successes(other)
      == if other == kind and answer is :success { 1 } else { 0 }
  }

  claim every other: Int {
    @history.all_failures(other) - (old @history).all_failures(other)
      == if other == kind and answer is not :success { 1 } else { 0 }
  }

  edit tally = @tallies.get_or_insert(kind, Tally {})
  if answer is :success { tally.succeeded += 1 } else { tally.failed += 1 }
  if answer is :crash {
    @saved.tallies.get_or_insert(kind, Tally {}).failed += 1
    @saved.crashes.push_unique(Crash { kind, release: @saved.release })
  }

  spec request = request_after(@saved, kind, answer)
  prove is_exact(
    @tallies,
    @saved.step,
    @saved.release,
    @history.saved + @history.unsaved + [request],
  )
  @history = proof_only(@history.plus(request))
}

pub fn Server.crash(edit self) {
  claim @history.saved == old @history.saved and @history.unsaved.size == 0
  claim @history.lost == old @history.lost + old @history.unsaved

  @tallies = @saved.tallies
  @history = proof_only(History { saved: @history.saved, lost: @history.lost + @history.unsaved })
}
