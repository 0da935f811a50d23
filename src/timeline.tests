fn onset() -> Moment { Moment.from_seconds(1_799_236_200) }

// The watch reads it all ten minutes after the onset.
fn read_at() -> Moment { onset() + 10m }

// Each line is written so long after the onset, or has no time.
fn timeline_of(times: [Duration?], source: Size = 0) -> Timeline {
  var timeline = Timeline.new()
  for time in times {
    timeline.add(Stamp.written(source, time.map(after => onset() + after), onset(), read_at()))
  }

  timeline
}

fn Timeline.trend_at_start(self) -> Trend { @trend(second_of(read_at()), []) }

test "the fixed past begins 300 seconds before the onset, and ends just before it" {
  (time, is_old, past_lines) = each<(Duration?, Bool, Int)>(
    (none, true, 0),
    (-300.001s, true, 0),
    (-300s, true, 1),
    (-1ms, true, 1),
    (0s, false, 0),
    (1h, false, 0),
  )
  timeline = timeline_of([time])
  expect timeline.is_old == is_old and timeline.past_lines == past_lines
}

test "an old pattern's past is over all 300 seconds, whenever it's asked and whatever was away" {
  now = second_of(read_at() + each(0s, 24h))
  away = Absence { first: 0, last: now }
  expect timeline_of([-2s, -1s, 5m]).trend(now, [away]).past == Rate { lines: 2, seconds: 300 }
}

test "a new pattern's past begins at its earliest line, in whatever order they're read" {
  timeline = timeline_of([9m, 8m, 595s])
  expect timeline.first?.time == onset() + 8m
  expect timeline.trend_at_start().past == Rate { lines: 2, seconds: 110 }
  expect timeline.trend_at_start().recent == Rate { lines: 1, seconds: 10 }
}

test "a line from the future is in no rate, even when its time comes" {
  timeline = timeline_of([600s, 600.001s, 605s])
  expect timeline.trend(second_of(read_at() + 10s), []).recent.lines == 1
}

test "lines that are too old for any rate take no room, even if the newest come first" {
  timeline = timeline_of(List.filled_by(2000, at => some(10m - at * 1s)))
  expect timeline.history.lines_between(0, Int.max_value()) == 311
}

type Line { seconds: Offset?, is_in_first: Bool }
type Offset = Int where -400 <= it <= 700

test "two merged timelines agree with a list of every line's time" (lines: List<Line>) {
  var merged = timeline_of([])
  for source, side in [true, false] {
    mine = lines.filter(line => line.is_in_first == side)
    merged.merge(timeline_of(mine.map(line => line.seconds.map(at => at * 1s)), source))
  }

  times = lines.filter_map(line => line.seconds)
  is_old = times.size < lines.size or times.any(time => time < 0)
  from = if is_old { -300 } else { (times.min() else 590).clamp(290, 590) }
  to = if is_old { 0 } else { 590 }
  found = merged.trend_at_start()
  expect merged.is_old == is_old
  expect found.past == Rate { lines: times.count(time => from <= time < to), seconds: to - from }
  expect found.recent == Rate { lines: times.count(time => 590 <= time < 600), seconds: 10 }
  expect merged.sources.has(1) == lines.any(line => not line.is_in_first)
}

test "an absence keeps all of its time, wherever in a second the clock started" (ms: u16, at: u16) {
  live_at = read_at() + ms * 1ms
  watched = at * 1ms
  outlook = Outlook {
    start: second_of(live_at),
    now: 0,
    short: ShortLogs { logs: [], sources: Set() },
  }

  away = outlook.seconds_of(Absence { first: watched.seconds(), last: watched.seconds() })
  expect away.first <= second_of(live_at + watched) <= away.last and away.last - away.first <= 1
}
