fn Server.ask(edit self, step: Int, release: Str, can_install: Bool = true) -> Report {
  @obey(Order { step, release, asked_at: 0 }, can_install) else panic("the order is current")
}

fn upgraded_server() -> Server {
  var server = Server.new(0, "old")
  _ = server.ask(1, "new")
  server.count(0, :success)
  server
}

test "a repeated order gets the same totals" {
  var server = upgraded_server()
  for _ in 0..2 {
    expect server.ask(1, "new").tally(0) == Tally { succeeded: 1 }
  }
}

test "each step counts from nothing" {
  var server = upgraded_server()
  expect server.ask(2, "new").tally(0) == Tally {}
}

test "requests before a late install don't count for the new release" {
  var server = Server.new(0, "old")
  expect server.ask(1, "new", can_install: false).release == "old"
  server.count(0, :success)
  expect server.ask(1, "new").tally(0) == Tally {}
}

test "a late order can't undo a retreat, even after a crash" {
  var server = upgraded_server()
  _ = server.ask(2, "old")
  server.crash()
  expect server.obey(Order { step: 1, release: "new", asked_at: 9 }, true) is none
  expect server.saved.release == "old"
}

test "a crash loses only what wasn't reported, and counts the request that caused it" {
  var server = upgraded_server()
  _ = server.ask(1, "new")
  server.count(0, :success)
  server.count(0, :crash)
  server.crash()
  server.crash()
  expect server.ask(1, "new").tally(0) == Tally { succeeded: 1, failed: 1 }
}
