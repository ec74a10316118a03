import ./samples { report_of }

type Small = Int where 0 <= it <= 2

test "the count is the same in any order, with any repeats" (arrivals: List<(Small, Small)>) {
  var evidence = Evidence.new(1), highest = [0, 0, 0]
  for (server, serial) in arrivals {
    evidence.record(Report { ..report_of(server, 1, "new", 10 * serial), serial })
    highest[server] = max(highest[server], 10 * serial)
    expect evidence.tally([0, 1, 2], 0, "new").succeeded == highest.sum()
  }
}

test "other steps, other releases and silent servers count for nothing" {
  var evidence = Evidence.new(2)
  evidence.record(report_of(0, 1, "new", 50))
  evidence.record(report_of(1, 2, "new-rc1", 50))
  expect evidence.tally([0, 1, 2], 0, "new") == Tally {}
  expect not evidence.confirms(each(0..3), "new", since: 0)
}

test "a report vouches for its server as of when it was asked for, and not when it came" {
  var evidence = Evidence.new(1)
  evidence.record(Report { ..report_of(0, 1, "new", 0), asked_at: 30 })
  expect evidence.confirms(0, "new", since: 30) and not evidence.confirms(0, "new", since: 31)
}
