fn pattern_with(arrivals: [Arrival]) -> Pattern {
  tick = Template.of_line("tick")
  var pattern = Pattern.new(tick, Line { text: "tick", arrival: arrivals[0] }, 0)
  for arrival in arrivals[1..] { pattern.add(tick, Line { text: "tick", arrival }, 0) }
  pattern
}

test "lines that had piled up are in the count, but in no rate" {
  pattern = pattern_with([:existing, :late(3), :live(4)])
  expect pattern.count == 3 and pattern.trend(5).recent.lines == 1
}

test "a merged pattern is familiar only if both were" {
  var first = pattern_with([:existing]), second = pattern_with([:existing])
  (first.is_familiar, second.is_familiar) = (true, each(true, false))
  first.absorb(second)
  expect first.is_familiar == second.is_familiar
}

test "a merged pattern has the past of both" {
  var pattern = pattern_with([:live(25), :live(26)])
  pattern.absorb(pattern_with([:live(5)]))
  expect pattern.first_seen == 5
  expect pattern.trend(30) == Trend {
    recent: trend.Rate { lines: 2, seconds: 10 },
    past: trend.Rate { lines: 1, seconds: 15 },
  }

  pattern.absorb(pattern_with([:existing]))
  expect pattern.first_seen is none and pattern.count == 4
}
