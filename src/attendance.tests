import ./samples { report_of }

const policy = Policy { max_wave: 1, fresh_seconds: 20, max_absent: 0 }

test "a server is present for as long as its latest report, of any step, is fresh" {
  var attendance = Attendance.new()
  attendance.record(Report { ..report_of(0, each(0..3), "old", 0), asked_at: 30 })
  attendance.record(Report { ..report_of(0, 0, "old", 0), asked_at: 10 })
  expect attendance.absent([0, 1], policy, now: 50) == [1]
  expect attendance.absent([0, 1], policy, now: 51) == [0, 1]
}

test "without max_absent, nobody is absent" {
  expect Attendance.new().absent([0, 1], Policy { max_wave: 1 }, now: 50) == []
}
