// Puts the patterns in the order that they deserve attention.
import ./pace { WatchSecond }
import ./pattern { Pattern }
import ./tally { Id, Tally }
import ./timeline { Outlook, UnixSecond }
import ./trend { Trend }
import ./urgency { Urgency }

const new_seconds = 60

pub type Order = usual | errors_first

// From the top of the list to the bottom, in the usual order.
pub type Standing = burst | new | familiar_burst | usual | familiar

// What a row is judged by, and the second that's under way on that clock. The last two go by the
// pattern's timeline.
pub type Basis =
  | as_read(WatchSecond)     // There's no outlook, or it has a line from a short log.
  | fixed_past(UnixSecond)   // It has a line before the onset.
  | since_onset(UnixSecond)  // It has begun since the onset.

pub data Row { id: Id, pattern: Frozen<Pattern>, basis: Basis, trend: Trend, standing: Standing }

// There's an `outlook` with --since, from the first LIVE on.
pub fn rows(tally: Tally, now: WatchSecond, outlook: Outlook? = none) -> List<Row> {
  claim result.size == tally.patterns.size
  claim result.sum(row => row.pattern.count) == tally.lines_read
  claim every row in result { identical(tally.patterns.get(row.id), some(row.pattern)) }

  // Without --since, or with a line from a short log, a row doesn't go by its timeline.
  claim every row in result {
    if outlook is some(since) and not row.pattern.timeline.has_line_from(since.short) {
      row.basis is :fixed_past(second) | :since_onset(second)
        and second == since.now
        and (row.basis is :fixed_past(_)) == row.pattern.timeline.is_old
        and row.trend == row.pattern.trend_since(since)
    } else {
      row.basis == :as_read(now) and row.trend == row.pattern.trend(now)
    }
  }

  // Nothing that was there before the onset is ever called new.
  claim every row in result {
    if row.standing is :new {
      every stamp in row.pattern.timeline.stamps { stamp.era is :after(_) }
    }
  }

  // A row is tagged as a burst or as new just when it is one.
  claim every row in result {
    (row.standing is :burst | :familiar_burst) == row.trend.is_burst()
      and (row.standing is :new) == (needs_attention(row, now) and not row.trend.is_burst())
  }

  // Nothing that needs attention is below a pattern that doesn't.
  claim every upper in 0..result.size {
    every lower in upper..result.size {
      if needs_attention(result[lower], now) { needs_attention(result[upper], now) }
    }
  }

  var all = tally.patterns.entry_list().map(entry => row_for(entry.key, entry.value, now, outlook))
  all.sort_by(
    row => (Int(row.standing), -weight(row, outlook is not none), -row.pattern.count, row.id)
  )
  all
}

// Takes rows in the usual order, which each group keeps, since the sort is stable.
pub fn in_order(take all: List<Row>, order: Order) -> List<Row> {
  // No row is lost, repeated or changed.
  claim is_permutation(result, old all)
  claim if order is :usual { identical(result, old all) }

  // With errors first, only its tag can keep a row below a less urgent one.
  claim if order is :errors_first {
    every upper in 0..result.size {
      every lower in upper..result.size { may_be_above(result[upper], result[lower]) }
    }
  }

  if order is :errors_first {
    all.sort_by_int(row => group_of(row.standing, row.urgency()))
  }

  all
}

// The groups with errors first, from the top. Not even an error goes above a row that's lifted, or
// old errors could push a burst off the screen.
table group_of(standing: Standing, urgency: Urgency) -> Int {
  :burst or :new or :familiar_burst | :error    => 0
  :burst or :new or :familiar_burst | :warning  => 1
  :burst or :new or :familiar_burst | :ordinary => 2
  :usual                            | :error    => 3
  :usual                            | :warning  => 4
  :usual                            | :ordinary => 5
  :familiar                         | _         => 6
}

spec fn may_be_above(upper: Row, lower: Row) -> Bool {
  is_as_urgent =
    upper.urgency() is :error or lower.urgency() is :ordinary or upper.urgency() == lower.urgency()
  match (upper.standing, lower.standing) {
    (_, :familiar) => true
    (:familiar, _) => false
    (:burst | :new | :familiar_burst, :usual) => true
    (:usual, :burst | :new | :familiar_burst) => false
    else => is_as_urgent
  }
}

pub spec fn needs_attention(row: Row, now: WatchSecond) -> Bool {
  row.trend.is_burst()
    or (not row.pattern.is_familiar
      and not row.pattern.timeline.is_old
      and (row.basis is not :as_read(_)
        or (row.pattern.first_seen is some(second) and now < second + 60)))
}

fn row_for(id: Id, pattern: Frozen<Pattern>, now: WatchSecond, outlook: Outlook?) -> Row {
  claim identical(result.pattern, pattern)
  claim (result.standing is :burst | :new | :familiar_burst) == needs_attention(result, now)

  (basis, trend) = judge(pattern, now, outlook)
  Row { id, pattern, basis, trend, standing: standing_for(pattern, basis, trend) }
}

// Chooses what a pattern is judged by, and gives its trend by that.
fn judge(pattern: Frozen<Pattern>, now: WatchSecond, outlook: Outlook?) -> (Basis, Trend) {
  if outlook is some(since) and not pattern.timeline.has_line_from(since.short) {
    is_old = pattern.timeline.is_old
    basis: Basis = if is_old { :fixed_past(since.now) } else { :since_onset(since.now) }
    (basis, pattern.trend_since(since))
  } else {
    (:as_read(now), pattern.trend(now))
  }
}

fn standing_for(pattern: Frozen<Pattern>, basis: Basis, trend: Trend) -> Standing {
  is_new = match basis {
    :as_read(now) => not pattern.timeline.is_old
      and pattern.first_seen is some(first)
      and now - first < new_seconds
    :fixed_past(_) => false
    :since_onset(_) => true
  }

  standing_of(pattern.is_familiar, trend.is_burst(), is_new)
}

table standing_of(is_familiar: Bool, is_burst: Bool, is_new: Bool) -> Standing {
  false | true  | _     => :burst
  false | false | true  => :new
  true  | true  | _     => :familiar_burst
  false | false | false => :usual
  true  | false | _     => :familiar
}

// The same row with its mark changed, for a board that's frozen.
pub fn Row.with_familiar(self, is_familiar: Bool) -> Row {
  var marked = @pattern
  shown = @pattern.template.words
  marked.edit_value(each => if is_familiar { each.mark(shown) } else { each.unmark() })
  Row { ..self, pattern: marked, standing: standing_for(marked, @basis, @trend) }
}

pub fn Row.urgency(self) -> Urgency { @pattern.template.urgency }

pub fn Row.has_fixed_past(self) -> Bool { @basis is :fixed_past(_) }

// The time of its earliest line, if it has begun since the onset.
pub fn Row.began_at(self) -> Moment? {
  if @basis is :since_onset(_) { @pattern.timeline.first?.time } else { none }
}

// For a graph, the lines in each of the last `count` periods of `seconds`.
pub fn Row.periods(self, count: Size, seconds: Size) -> List<Int> {
  match @basis {
    :as_read(now) => @pattern.history.periods(now, count, seconds)
    :fixed_past(now) | :since_onset(now) => @pattern.timeline.history.periods(now, count, seconds)
  }
}

// Orders the rows of one standing, the heaviest first: the sharpest burst, the newest pattern and
// the busiest of the rest. That's over five minutes, so that the list doesn't keep shuffling.
// With --since, patterns are new for the whole run, so it's those with the most lines.
fn weight(row: Row, has_onset: Bool) -> Int {
  (recent, past) = (row.trend.recent, row.trend.past)
  match row.standing {
    :burst | :familiar_burst => recent.lines * past.seconds / (past.lines + 1)
    :new => if has_onset { row.pattern.count } else { row.id }
    :usual | :familiar => recent.lines + row.trend.earlier_lines
  }
}
