// Compares a pattern's last few seconds with its own past. No other pattern comes into it.
import ./absence { Absence }
import ./history { History, Second }

pub const recent_seconds = 10

// The past is the five minutes before the recent seconds, or as much of them as the pattern has
// had.
const max_past_seconds = history.kept_seconds - recent_seconds

// A shorter past than this says too little to compare with.
const min_past_seconds = 10

const burst_factor = 3

// Without this, two lines of a rare pattern would be a burst.
const min_burst_lines = 10

pub data Rate { lines: Int, seconds: Int }

pub fn Rate.per_second(self) -> F64? {
  if @seconds == 0 { none } else { F64(@lines) / F64(@seconds) }
}

// `earlier_lines` are all those of the five minutes before the recent seconds. The past has fewer
// after an absence, and has others if it's fixed.
pub data Trend { recent: Rate, past: Rate, earlier_lines: Int }

// `since` is when the pattern was first seen. The seconds before that aren't in its past, or a new
// pattern with a steady rate would look like a burst. Nor are those in which its file was `away`.
// The second that's under way is left out.
pub fn of(lines: History, since: Second, now: Second, away: [Absence] = []) -> Trend {
  recent_start = max(now - recent_seconds, 0)
  past_start = min(max(recent_start - max_past_seconds, since), recent_start)
  Trend {
    recent: Rate { lines: lines.lines_between(recent_start, now), seconds: now - recent_start },
    past: Rate {
      lines: lines.lines_between(past_start, recent_start, away),
      seconds: absence.seconds_outside(away, past_start, recent_start),
    },
    earlier_lines: lines.lines_between(past_start, recent_start),
  }
}

pub fn Trend.has_past(self) -> Bool { @past.seconds >= min_past_seconds }

pub fn Trend.is_burst(self) -> Bool {
  // A pattern that's no busier than it was is never a burst, however busy that is.
  claim if result and @past.lines >= 0 and @recent.seconds >= 0 {
    @recent.lines * @past.seconds > @past.lines * @recent.seconds
  }

  @has_past()
    and @recent.lines >= min_burst_lines
    and @recent.lines * @past.seconds >= burst_factor * @past.lines * @recent.seconds
}

// How many times its past rate the recent one is. It's infinite if only the past was silent.
pub fn Trend.ratio(self) -> F64? {
  if not @has_past() or (@recent.lines == 0 and @past.lines == 0) { return none }
  (try @recent.per_second()) / (try @past.per_second())
}

// Ten lines or more in ten seconds, at three times the rate of the five minutes before, are a
// burst. This is for a pattern whose file hasn't been away.
pub proof fn a_burst_is_judged_against_its_own_past(lines: History, since: Second, now: Second) {
  claim if now >= since + 310 {
    of(lines, since, now).is_burst()
      == (lines.lines_between(now - 10, now) >= 10
        and 10 * lines.lines_between(now - 10, now) >= lines.lines_between(now - 310, now - 10))
  }

  // A younger pattern is judged by all of its life before those ten seconds, once that's ten too.
  claim if now < since + 310 {
    of(lines, since, now).is_burst()
      == (now >= since + 20
        and lines.lines_between(now - 10, now) >= 10
        and lines.lines_between(now - 10, now) * (now - 10 - since)
          >= 30 * lines.lines_between(since, now - 10))
  }
}

// If its file has been away, it's judged by what's left of that past, once that's ten seconds.
pub proof fn an_absence_is_no_silence(lines: History, since: Second, now: Second, away: [Absence]) {
  require now >= since + 10

  spec start = max(since, now - 310)
  spec seconds = range_list(start, now - 10).count(second => not absence.is_in(second, away))
  spec recent = lines.total_between(now - 10, now, [])
  claim of(lines, since, now, away).is_burst()
    == (seconds >= 10
      and recent >= 10
      and recent * seconds >= 30 * lines.total_between(start, now - 10, away))
}
