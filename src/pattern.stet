// All that's known about one group of similar lines.
import ./history { History, Second }
import ./pace { Arrival }
import ./template { Template }
import ./trend { Trend }

// A complete line, and when it came.
pub data Line { text: Str, arrival: Arrival }

// `first_seen` is none if one of its lines was in a file at the start.
pub type Pattern {
  pub template: Template,
  pub readonly count: Size,
  pub readonly first_seen: Second?,
  pub readonly history: History = History.new(),
}

pub fn Pattern.new(take template: Template, first: Line) -> Pattern {
  claim result.count == 1

  first_seen = match first.arrival {
    :existing => none
    :late(second) | :live(second) => some(second)
  }

  var pattern = Pattern { template, count: 0, first_seen }
  pattern.add(first)
  pattern
}

pub fn Pattern.add(edit self, line: Line) {
  claim @count == old @count + 1

  @count += 1
  if line.arrival is :live(second) { @history.add_line(second) }
}

pub fn Pattern.absorb(edit self, other: Pattern) {
  claim @count == old @count + other.count

  @count += other.count
  @first_seen = if (@first_seen, other.first_seen) is (some(a), some(b)) { min(a, b) } else { none }
  @history.merge(other.history)
}

pub fn Pattern.trend(self, now: Second) -> Trend { trend.of(@history, @first_seen else 0, now) }
