// The trend of a pattern that first appears at `since`, and then has each (seconds, lines a
// second).
fn trend_after(stretches: [(Int, Int)], since: Second = 0) -> Trend {
  var lines = History.new(), now = since
  for (seconds, rate) in stretches {
    for _ in 0..seconds {
      for _ in 0..rate { lines.add_line(now) }
      now += 1
    }
  }

  of(lines, since, now)
}

test "a steady pattern is never a burst, however busy or young" (rate: u8, age: u8, since: u16) {
  expect not trend_after([(Int(age) * 2, Int(rate))], Second(since)).is_burst()
}

test "three times its own rate is a burst, though another pattern may be far busier" {
  expect trend_after([(300, 1), (10, 3)]).is_burst()
  expect trend_after([(300, 1), (10, 3)]).ratio() == 3.0
  expect not trend_after([(300, 1), (9, 3), (1, 2)]).is_burst()
  expect not trend_after([(300, 100), (10, 200)]).is_burst()
}

test "a silent pattern bursts at ten lines, and not at a few" {
  expect not trend_after([(60, 0), (1, 9)]).is_burst()
  expect trend_after([(60, 0), (1, 10)]).is_burst()
  expect trend_after([(60, 0), (1, 10)]).ratio() == F64.infinity()
  expect trend_after([(60, 0)]).ratio() is none
}

test "there's no comparison until the past is ten seconds long" {
  expect trend_after([(9, 1), (10, 50)], since: 500).ratio() is none
  expect not trend_after([(9, 1), (10, 50)], since: 500).is_burst()
  expect trend_after([(10, 1), (10, 50)], since: 500).is_burst()
}

test "a burst that lasts becomes the usual rate, and an old one is forgotten" {
  expect not trend_after([(300, 1), (200, 10)]).is_burst()
  expect trend_after([(10, 500), (300, 1), (10, 3)]).is_burst()
}
