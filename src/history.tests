test "periods end at the last whole second" {
  var lines = History.new()
  for second in [0, 1, 1, 4, 5, 6] { lines.add_line(second) }
  expect lines.periods(6, 4, 2) == [0, 3, 0, 2]
}

test "a history doesn't grow for ever" {
  var lines = History.new()
  for second in 0..2000 { lines.add_line(second) }
  expect lines.buckets.size == kept_seconds + 1
}

test "nor does it grow when two files' times take turns" {
  var lines = History.new()
  for at in 0..2000 { lines.add_line(100 * (at % 2) + at / 20) }
  expect lines.buckets.size == 200 and lines.lines_between(0, 200) == 2000
}

type Step { pause: u8, is_in_first: Bool }

test "two merged histories agree with a list of every line's time" (steps: List<Step>) {
  var first = History.new(), second = History.new(), times = List<Int>(), now = 0
  for step in steps {
    now += step.pause
    times.push(now)
    if step.is_in_first { first.add_line(now) } else { second.add_line(now) }
  }

  first.merge(second)
  first.add_line(now)
  times.push(now)
  for at in now - kept_seconds..=now {
    expect first.lines_between(at, at + 1) == times.count(time => time == at)
  }
}
