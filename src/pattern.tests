fn pattern_with(arrivals: [Arrival]) -> Pattern {
  tick = Template.of_line("tick")
  var pattern = Pattern.new(tick, Line { text: "tick", arrival: arrivals[0] }, 0)
  for arrival in arrivals[1..] { pattern.add(tick, Line { text: "tick", arrival }, 0) }
  pattern
}

test "lines that had piled up are in the count, but in no rate" {
  pattern = pattern_with([:existing, :late(3), :live(4)])
  expect pattern.count == 3 and pattern.trend(5).recent.lines == 1
}

test "a merged pattern is familiar only if both were" {
  var first = pattern_with([:existing]), second = pattern_with([:existing])
  first.mark(["tick"])
  second.mark(["tick"])
  if each(true, false) { second.unmark() }
  first.absorb(second)
  expect first.is_familiar == second.is_familiar
}

test "a merged pattern isn't familiar if the one that it took in has lost a word" {
  line = Line { text: "a b c d", arrival: :existing }
  var first = Pattern.new(line.template(), line, 0), second = copy first
  first.widen(line.template().fold(Template.of_line("a b c")) else panic("they share three"))
  first.mark(["a", "b", "c"])
  second.mark(["a", "b", "c", "d"])
  expect first.is_familiar and second.is_familiar
  first.absorb(second)
  expect not first.is_familiar
}

test "a merged pattern has the past of both" {
  var pattern = pattern_with([:live(25), :live(26)])
  pattern.absorb(pattern_with([:live(5)]))
  expect pattern.first_seen == 5
  expect pattern.trend(30) == Trend {
    recent: trend.Rate { lines: 2, seconds: 10 },
    past: trend.Rate { lines: 1, seconds: 15 },
    earlier_lines: 1,
  }

  pattern.absorb(pattern_with([:existing]))
  expect pattern.first_seen is none and pattern.count == 4
}

type Event = line | piled_up(seconds_away: u8)
type Step { pause: u8, event: Event, is_in_first: Bool }

test "a merged pattern's past has each second that none of its lines was away in" (
  steps: List<Step>,
) {
  var first = pattern_with([:existing]), second = pattern_with([:existing])
  var times = List<Int>(), away = Set<Int>(), now = 0
  for step in steps.first_items(20) {
    now += step.pause / 4
    var line = Line { text: "tick", arrival: :live(now) }
    match step.event {
      :line => times.push(now)
      :piled_up(seconds) => {
        since = max(now - seconds, 0)
        line = Line { ..line, arrival: :late(now), absence: Absence { first: since, last: now } }
        for each_second in since..=now { away.add(each_second) }
      }
    }

    edit pattern = if step.is_in_first { first } else { second }
    pattern.add(Template.of_line("tick"), line, 0)
  }

  first.absorb(second)
  var past = trend.Rate { lines: 0, seconds: 0 }
  for at in max(now - 310, 0)..now - 10 {
    if away.has(at) { continue }
    past.seconds += 1
    past.lines += times.count(time => time == at)
  }

  expect first.trend(now).past == past
}

test "a pattern forgets the absences that are too old to matter" {
  var pattern = pattern_with([:existing])
  for now in 5..2000 by 10 {
    line = Line {
      text: "tick",
      arrival: :late(now),
      absence: Absence { first: now - 5, last: now },
    }

    for _ in 0..2 { pattern.add(Template.of_line("tick"), line, 0) }
  }

  expect pattern.away.size == 32
}
