// All that's known about one group of similar lines.
import ./history { History, Second }
import ./pace { Arrival }
import ./template { Template }
import ./trend { Trend }

const max_samples = 5

// A complete line, the file that it's from, and when it came.
pub data Line { text: Str, source: Str = "", arrival: Arrival }

// `number` is how many lines were read before this one.
pub data Sample { number: Size, source: Text, text: Text }

// `first_seen` is none if one of its lines was in a file at the start. `samples` are its latest
// lines, the oldest first.
pub type Pattern {
  pub template: Template,
  pub is_familiar: Bool = false,
  pub readonly count: Size,
  pub readonly first_seen: Second?,
  pub readonly history: History = History.new(),
  pub readonly samples: List<Sample> = [],
}

spec fn Pattern.lines_in(self, second: Second) -> Int { @history.lines_between(second, second + 1) }

pub fn Pattern.new(take template: Template, first: Line, number: Size) -> Pattern {
  claim result.count == 1

  first_seen = match first.arrival {
    :existing => none
    :late(second) | :live(second) => some(second)
  }

  var pattern = Pattern { template, count: 0, first_seen }
  pattern.add(first, number)
  pattern
}

pub fn Pattern.add(edit self, line: Line, number: Size) {
  claim @count == old @count + 1

  // A line is in the rate of the second that it arrived in, unless it had piled up.
  claim match line.arrival {
    :live(now) => every second: Second {
      if second >= now - history.kept_seconds {
        @lines_in(second) == (old self).lines_in(second) + (if second == now { 1 } else { 0 })
      }
    }
    else => identical(@history, old @history)
  }

  @count += 1
  if line.arrival is :live(second) { @history.add_line(second) }
  if @samples.size == max_samples { @samples.remove(0) }
  @samples.push(Sample { number, source: line.source, text: line.text })
}

pub fn Pattern.absorb(edit self, other: Pattern) {
  claim @count == old @count + other.count
  claim every second: Second {
    @lines_in(second) == (old self).lines_in(second) + other.lines_in(second)
  }

  // A merge never makes lines familiar that the user hasn't marked.
  claim @is_familiar == (old @is_familiar and other.is_familiar)

  @count += other.count
  @is_familiar = @is_familiar and other.is_familiar
  @first_seen = if (@first_seen, other.first_seen) is (some(a), some(b)) { min(a, b) } else { none }
  @history.merge(other.history)
  all = (@samples + other.samples).sorted_by(sample => sample.number)
  @samples = copy all.last_items(max_samples)
}

pub fn Pattern.trend(self, now: Second) -> Trend { trend.of(@history, @first_seen else 0, now) }
