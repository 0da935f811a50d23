// Each read is the time since the one before, and whether it caught up.
fn arrivals(reads: [(Duration, Bool)]) -> List<Arrival> {
  var now = Clock.monotonic(), pace = Pace.new(now), found = List<Arrival>()
  for (pause, is_caught_up) in reads {
    now += pause
    found.push(pace.after_read(now, is_caught_up))
  }

  found
}

test "the clock starts when the files' existing lines have been read" {
  expect arrivals([(2s, false), (2s, true), (600ms, true), (600ms, false), (1s, true)])
    == [:existing, :existing, :live(0), :live(1), :live(2)]
}

test "the clock stands still from a long pause until the reading has caught up" {
  expect arrivals([(0s, true), (1s, true), (1h, true), (1s, false), (1s, true), (1s, true)])
    == [:existing, :live(1), :late(1), :late(1), :late(1), :live(2)]
}

test "three seconds aren't a pause, and a moment more is" {
  expect arrivals([(0s, true), (3s, true), (3001ms, true), (0s, true), (0s, true)])
    == [:existing, :live(3), :late(3), :late(3), :live(3)]
}

test "it's behind after three seconds without catching up, and not at once" {
  var now = Clock.monotonic(), pace = Pace.new(now), found = List<Bool>()
  for is_caught_up in [true, false, false, false, false, true] {
    now += 1s
    _ = pace.after_read(now, is_caught_up)
    found.push(pace.is_behind())
  }

  expect found == [false, false, false, false, true, false]
}
