// How many lines a pattern had in each of the last few minutes' seconds.
import ./absence { Absence }

// A whole second on either of the two clocks. Code that knows which one it has says so, with
// pace.stet's WatchSecond or timeline.stet's UnixSecond.
pub type Second = Size

// A history remembers at least this many seconds before its latest line.
pub const kept_seconds = 310

type Bucket { second: Second, count: Size }

// All of its seconds are on one clock.
//
// Only seconds that had lines take room, since most patterns are rare. After a merge the buckets
// are in no order, and a second may have several.
pub type History { buckets: List<Bucket> = [] }

pub fn History.new() -> History {
  claim every from: Int, to: Int, away: List<Absence> { result.total_between(from, to, away) == 0 }

  History {}
}

// The number of lines from the start of `from` until the start of `to`, leaving out those in the
// seconds of `away`.
pub fn History.lines_between(self, from: Int, to: Int, away: [Absence] = []) -> Int {
  claim result == @total_between(from, to, away)

  @buckets.sum(bucket => if is_between(bucket.second, from, to, away) { bucket.count } else { 0 })
}

// The same for claims, where a sum can't overflow.
pub spec fn History.total_between(self, from: Int, to: Int, away: [Absence]) -> Int {
  @buckets.sum(bucket => if is_between(bucket.second, from, to, away) { bucket.count } else { 0 })
}

fn is_between(second: Second, from: Int, to: Int, away: [Absence]) -> Bool {
  from <= second < to and not absence.includes(away, second)
}

pub fn History.add_line(edit self, now: Second) {
  claim every from: Int, to: Int, away: List<Absence> {
    if from >= now - kept_seconds {
      added = if is_between(now, from, to, away) { 1 } else { 0 }
      @total_between(from, to, away) == (old self).total_between(from, to, away) + added
    }
  }

  // It's the last bucket, unless the times that are written in lines are out of order.
  if @buckets.find_last_where(bucket => bucket.second == now) is some(at) {
    @buckets[at].count += 1
  } else {
    @buckets.retain(bucket => bucket.second >= now - kept_seconds)
    @buckets.push(Bucket { second: now, count: 1 })
  }
}

pub fn History.merge(edit self, other: History) {
  claim every from: Int, to: Int, away: List<Absence> {
    @total_between(from, to, away)
      == (old self).total_between(from, to, away) + other.total_between(from, to, away)
  }

  @buckets.extend(other.buckets)
}

// The lines in each of `count` periods of `seconds`, of which the last ends as `now` begins.
pub fn History.periods(self, now: Second, count: Size, seconds: Size) -> List<Int> {
  List.filled_by(count, at => {
    from = now - (count - at) * seconds
    @lines_between(from, from + seconds)
  })
}
