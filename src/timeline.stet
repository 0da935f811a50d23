// What --since knows of a pattern: whether it was there before the onset, how busy it was then, and
// when its lines were written.
//
// This is kept beside the pattern's own history, which has to be as it would be without --since in
// case a line comes from a short log.
import ./absence { Absence }
import ./history { History, Second }
import ./onset { past_length }
import ./survey { ShortLogs }
import ./trend { Rate, Trend }

// A second on a timeline's clock. That's Unix time, since many logs give no fraction, except that
// it stands still when the watch's clock does.
pub type UnixSecond = Second

// When a line came, by the wall clock and in a timeline's seconds. A pause sets the two apart.
pub data Start { time: Moment, second: UnixSecond }

// A line that's `just_before` the onset is in the fixed past.
pub type Era = long_before | just_before | after(Start)

// `source` is the number of the line's followed name. It has a `second` if it's in a rate.
pub data Stamp { source: Size, era: Era, second: UnixSecond? }

// What the timelines are judged by. `start` is the second in which the watch's clock started.
pub data Outlook { start: UnixSecond, now: UnixSecond, short: ShortLogs }

// The wall clock is never before 1970, but a line can say that it is.
pub fn second_of(time: Moment) -> UnixSecond { max(time.seconds(), 0) }

// The stamp of a line that's read before the first LIVE, at `now`. It has no `time` if it's before
// its file's first.
pub fn Stamp.written(source: Size, time: Moment?, onset: Moment, now: Moment) -> Stamp {
  claim result.source == source
  claim (result.era is :just_before) == (time is some(at) and onset - 300s <= at < onset)
  claim (result.era is :after(_)) == (time is some(at) and at >= onset)

  // A line with no time, or from the future, is in no rate. Any other is, unless it's too old.
  claim result.second
    == if time is some(at) and at <= now and second_of(at) + 310 >= second_of(now) {
      some(second_of(at))
    } else {
      none
    }

  written = time else return Stamp { source, era: :long_before, second: none }
  second = second_of(written)
  era: Era = if written >= onset {
    :after(Start { time: written, second })
  } else if written >= onset - past_length {
    :just_before
  } else {
    :long_before
  }

  // Older lines can't be in any rate or graph, and would only take room.
  is_in_rate = written <= now and second >= second_of(now) - history.kept_seconds
  Stamp { source, era, second: if is_in_rate { some(second) } else { none } }
}

// `is_old` says that it has a line before the onset. `first` is its earliest line that isn't.
// `stamps` is only there for the claims.
pub type Timeline {
  pub readonly sources: List<Size> = [],
  pub readonly is_old: Bool = false,
  pub readonly past_lines: Size = 0,
  pub readonly first: Start? = none,
  pub readonly history: History = History.new(),
  pub readonly stamps: ProofOnly<List<Stamp>> = proof_only([]),
}
  claim @past_lines == @stamps.count(stamp => stamp.era is :just_before)
  claim @is_old == @stamps.any(stamp => stamp.era is not :after(_))
  claim every source: Size {
    @sources.has(source) == @stamps.any(stamp => stamp.source == source)
  }

  // Its history has its own lines and no others, as far back as 310 seconds before the latest.
  claim every from: Int, to: Int, away: List<Absence> {
    if has_none_after(@stamps, from + 310) {
      @history.total_between(from, to, away) == count_between(@stamps, from, to, away)
    }
  }

spec fn count_between(stamps: [Stamp], from: Int, to: Int, away: [Absence]) -> Int {
  stamps.count(stamp => {
    stamp.second is some(second) and from <= second < to and not absence.is_in(second, away)
  })
}

spec fn has_none_after(stamps: [Stamp], now: Int) -> Bool {
  every stamp in stamps {
    if stamp.second is some(second) { second <= now }
  }
}

pub fn Timeline.new() -> Timeline {
  claim result.stamps == []

  Timeline {}
}

pub fn Timeline.add(edit self, stamp: Stamp) {
  claim @stamps == old @stamps + [stamp]

  @stamps = proof_only(@stamps + [stamp])
  @sources.push_unique(stamp.source)
  if stamp.era is :after(start) { @first = earlier(@first, start) } else { @is_old = true }
  if stamp.era is :just_before { @past_lines += 1 }
  if stamp.second is some(second) { @history.add_line(second) }
}

pub fn Timeline.merge(edit self, other: Timeline) {
  claim @stamps == old @stamps + other.stamps

  @stamps = proof_only(@stamps + other.stamps)
  @sources.append(other.sources.filter(source => not @sources.has(source)))
  @is_old = @is_old or other.is_old
  @past_lines += other.past_lines
  if other.first is some(start) { @first = earlier(@first, start) }
  @history.merge(other.history)
}

fn earlier(first: Start?, other: Start) -> Start {
  known = first else return other
  Start { time: min(known.time, other.time), second: min(known.second, other.second) }
}

pub fn Timeline.has_line_from(self, short: ShortLogs) -> Bool {
  claim result == any stamp in @stamps { short.sources.has(stamp.source) }

  @sources.any(source => short.sources.has(source))
}

// The seconds of a timeline that an absence on the watch's clock has any part of.
pub fn Outlook.seconds_of(self, away: Absence) -> Absence {
  Absence { first: @start + away.first, last: @start + away.last + 1 }
}

// An old pattern has its fixed past, and a new one has the usual moving past, less `away`.
pub fn Timeline.trend(self, now: UnixSecond, away: [Absence]) -> Trend {
  claim if @stamps.any(stamp => stamp.era is not :after(_)) {
    result.past.seconds == 300
      and result.past.lines == @stamps.count(stamp => stamp.era is :just_before)
  }

  claim result.recent.seconds == min(now, 10)
  claim if has_none_after(@stamps, now) {
    result.recent.lines == count_between(@stamps, now - 10, now, [])
  }

  if not @is_old {
    return trend.of(@history, @first?.second else now, now, away)
  }

  fixed = Rate { lines: @past_lines, seconds: past_length.seconds() }
  Trend { ..trend.of(@history, 0, now), past: fixed }
}
