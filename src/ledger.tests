// The audit's own books, kept from each request, report and crash as it happens. They take no count
// and no time from a report, and use none of the helpers that the nodes use.
import ./fleet { Fleet }
import ./messages { Tally }
import ./server { Answer }
import ./trouble { Node }

// What one server had really done in one step and on one release, when it made a report.
pub data Statement { made_at: Int, step: Int, release: Text, tallies: List<Tally> }

data Book {
  statements: List<Statement>,         // by serial number
  unreported: List<(Int, Answer)>,     // each request since the last one, and its kind
  first_crash: Map<Int, Int> = Map(),  // by kind, the serial number of the report that followed it
}

pub type Ledger {
  books: List<Book>,
  heard: Map<Int, Int> = Map(),  // the latest serial that the controller has had from each server
  down_until: Map<Node, Int> = Map(),
  pub readonly totals: Map<(Text, Int), Tally> = Map(),  // of the whole run, by release and kind
  pub readonly first_answer: Map<Int, Int> = Map(),      // when each step had its first request
}

fn add(edit tally: Tally, answer: Answer) {
  if answer is :success { tally.succeeded += 1 } else { tally.failed += 1 }
}

pub fn Ledger.new(fleet: Fleet) -> Ledger {
  tallies = List.filled(fleet.kinds.size, Tally {})
  opening = Statement { made_at: 0, step: 0, release: fleet.release, tallies }
  Ledger { books: List.filled(fleet.hosts.size, Book { statements: [opening], unreported: [] }) }
}

pub fn Ledger.is_up(self, node: Node, now: Int) -> Bool { now >= (@down_until.get(node) else 0) }

fn Book.latest(self) -> read Statement { @statements[@statements.size - 1] }

pub fn Ledger.note_answer(edit self, server: Int, kind: Int, answer: Answer, now: Int) {
  edit book = @books[server]
  if not @first_answer.has(book.latest().step) { @first_answer[book.latest().step] = now }
  book.unreported.push((kind, answer))
  add(edit @totals.get_or_insert((book.latest().release, kind), Tally {}), answer)
  if answer is :crash and not book.first_crash.has(kind) {
    book.first_crash[kind] = book.statements.size
  }
}

pub fn Ledger.note_report(edit self, server: Int, step: Int, release: Str, now: Int) {
  edit book = @books[server]
  var tallies = book.latest().tallies
  for (kind, answer) in book.unreported { add(edit tallies[kind], answer) }
  if step != book.latest().step or release != book.latest().release {
    tallies = List.filled(tallies.size, Tally {})
  }

  book.statements.push(Statement { made_at: now, step, release, tallies })
  book.unreported.clear()
}

pub fn Ledger.note_arrival(edit self, server: Int, serial: Int) {
  @heard[server] = max(serial, @heard.get(server) else 0)
}

pub fn Ledger.note_crash(edit self, node: Node, seconds: Int?, now: Int) {
  until = if seconds is some(length) { now + length } else { Int.max_value() }
  @down_until[node] = max(until, @down_until.get(node) else 0)
  match node {
    :server(server) => @books[server].unreported.retain(((_, answer)) => answer is :crash)
    :controller | :router => {}
  }
}

pub fn Ledger.statement(self, server: Int, serial: Int) -> read Statement {
  @books[server].statements[serial]
}

// When the server really got the release, which it reports in the same second.
pub fn Ledger.installed_at(self, server: Int, release: Str) -> Int? {
  @books[server].statements.first_where(statement => statement.release == release)?.made_at
}

// What lay behind the latest report of this step and release that reached the controller.
pub fn Ledger.heard_from(self, server: Int, step: Int, release: Str) -> read Statement? {
  statement = @books[server].statements[try @heard.get(server)]
  if statement.step == step and statement.release == release { statement } else { none }
}

// Whether the controller has had a report that the server made after this kind crashed it.
pub fn Ledger.has_heard_of_crash(self, server: Int, kind: Int) -> Bool {
  @books[server].first_crash.get(kind) is some(first)
    and @heard.get(server) is some(latest)
    and first <= latest
}

pub fn Ledger.tally(self, servers: [Int], step: Int, release: Str, kind: Int) -> Tally {
  tallies = servers.filter_map(server => @heard_from(server, step, release)?.tallies[kind])
  Tally {
    succeeded: tallies.sum(tally => tally.succeeded),
    failed: tallies.sum(tally => tally.failed),
  }
}
