// How many lines a pattern had in each of the last few minutes' seconds.

// Whole seconds since the watch began.
pub type Second = Size

// A history remembers at least this many seconds before its latest line.
pub const kept_seconds = 310

type Bucket { second: Second, count: Size }

// Only seconds that had lines take room, since most patterns are rare. After a merge the buckets
// are in no order, and a second may have several.
pub type History { buckets: List<Bucket> = [] }

pub fn History.new() -> History {
  claim every from: Int, to: Int { result.total_between(from, to) == 0 }

  History {}
}

// The number of lines from the start of `from` until the start of `to`.
pub fn History.lines_between(self, from: Int, to: Int) -> Int {
  claim result == @total_between(from, to)

  @buckets.sum(bucket => if from <= bucket.second < to { bucket.count } else { 0 })
}

// The same for claims, where a sum can't overflow.
pub spec fn History.total_between(self, from: Int, to: Int) -> Int {
  @buckets.sum(bucket => if from <= bucket.second < to { bucket.count } else { 0 })
}

pub fn History.add_line(edit self, now: Second) {
  claim every from: Int, to: Int {
    if from >= now - kept_seconds {
      @total_between(from, to)
        == (old self).total_between(from, to) + (if from <= now < to { 1 } else { 0 })
    }
  }

  if edit @buckets.last() is some(latest) and latest.second == now {
    latest.count += 1
  } else {
    @buckets.retain(bucket => bucket.second >= now - kept_seconds)
    @buckets.push(Bucket { second: now, count: 1 })
  }
}

pub fn History.merge(edit self, other: History) {
  claim every from: Int, to: Int {
    @total_between(from, to) == (old self).total_between(from, to) + other.total_between(from, to)
  }

  @buckets.extend(other.buckets)
}

// The lines in each of `count` periods of `seconds`, of which the last ends as `now` begins.
pub fn History.periods(self, now: Second, count: Size, seconds: Size) -> List<Int> {
  List.filled_by(count, at => {
    from = now - (count - at) * seconds
    @lines_between(from, from + seconds)
  })
}
