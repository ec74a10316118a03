import ./samples { report_of }

type Small = Int where 0 <= it <= 2

test "the count is the same in any order, with any repeats" (arrivals: List<(Small, Small)>) {
  var evidence = Evidence.new(1), highest = [0, 0, 0]
  for (server, serial) in arrivals {
    evidence.record(Report { ..report_of(server, 1, "new", 10 * serial), serial })
    highest[server] = max(highest[server], 10 * serial)
    expect evidence.tally([0, 1, 2], 0, "new").succeeded == highest.sum()
  }
}

test "other steps, other releases and silent servers count for nothing" {
  var evidence = Evidence.new(2)
  evidence.record(report_of(0, 1, "new", 50))
  evidence.record(report_of(1, 2, "new-rc1", 50))
  expect evidence.tally([0, 1, 2], 0, "new") == Tally {}
  expect not evidence.confirms(each(0..3), "new", since: 0)
}

test "a report vouches for its server as of when it was asked for, and not when it came" {
  var evidence = Evidence.new(1)
  evidence.record(Report { ..report_of(0, 1, "new", 0), asked_at: 30 })
  expect evidence.confirms(0, "new", since: 30) and not evidence.confirms(0, "new", since: 31)
}

// Server 0 answers these polls, and has had a success and two failures for each second so far.
fn answering(polls: [Size], keeps_seconds: Int) -> Evidence {
  var evidence = Evidence.new(1, keeps_seconds)
  for at in polls {
    evidence.record(Report { ..report_of(0, 1, "new", at, 2 * at), asked_at: at })
  }

  evidence
}

test "counting from a second leaves out any request that may be from before it" {
  evidence = answering([5, 10, 15, 15, 40, 20, 45], keeps_seconds: 100)
  expect evidence.counted_from(10).tally([0], 0, "new") == Tally { succeeded: 35, failed: 70 }
  expect [11, 16, 41, 46].map(since => evidence.counted_from(since).tally([0], 0, "new").succeeded)
    == [30, 5, 0, 0]
}

test "the old release's requests aren't taken off the new one's" {
  var evidence = Evidence.new(1, keeps_seconds: 100)
  for serial, (release, succeeded) in [("old", 50), ("new", 0), ("new", 7)] {
    evidence.record(Report { ..report_of(0, 1, release, succeeded), serial })
  }

  expect evidence.counted_from(0).tally([0], 0, "new").succeeded == 7
}

test "earlier reports are kept for just as long as was asked" {
  polls: [Size] = [5, 10, 15, 20, 25]
  expect answering(polls, keeps_seconds: 10).replaced[0].map(report => report.asked_at) == [15, 20]
  expect answering(polls, keeps_seconds: 0).replaced.is_empty()
}
