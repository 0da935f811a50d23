// What has been read so far, and the task that keeps reading. The screen only looks at it, so
// nothing that happens there can stop the counting.
import tasks
import ./absence { Absence }
import ./follow { Batch, Follower, Round, Source }
import ./grouper { Grouper }
import ./lines { Kept }
import ./lookback { Lookback }
import ./onset { Onset }
import ./pace { Arrival, Pace, Phase, WatchSecond }
import ./pattern { Line }
import ./ranking { Order, Row }
import ./tally { Id }
import ./timeline { Outlook, Stamp }

const poll_interval = 100ms

// The patterns as they were at one moment.
pub type Board {
  pub readonly rows: List<Row>,
  pub readonly lines_read: Size,
  pub readonly now: WatchSecond,
  pub readonly phase: Phase,
  pub readonly is_behind: Bool,
  pub readonly onset: Onset?,
  pub readonly short_logs: List<Text>,
}
  claim @rows.sum(row => row.pattern.count) == @lines_read

// Whether the two have the same patterns in the same places, with the same numbers and samples.
pub spec fn Board.differs_only_in_marks(self, other: Board) -> Bool {
  @lines_read == other.lines_read
    and @now == other.now
    and @rows.size == other.rows.size
    and every at, row in @rows {
      was = other.rows[at]
      row.id == was.id
        and row.trend == was.trend
        and row.pattern.count == was.pattern.count
        and row.pattern.template == was.pattern.template
        and row.pattern.history == was.pattern.history
        and row.basis == was.basis
        and identical(row.pattern.timeline, was.pattern.timeline)
        and row.pattern.samples == was.pattern.samples
    }
}

// Changes one row's mark, for a board that's frozen.
pub fn Board.set_familiar(edit self, at: Size, is_familiar: Bool) {
  claim @differs_only_in_marks(old self)

  @rows[at] = @rows[at].with_familiar(is_familiar)
}

pub shared port Watch = Watcher {
  after_read,
  stamps,
  add_line,
  finish_round,
  watched_by,
  board,
  lines_read,
  sources,
  current_id,
  mark,
  unmark,
}

pub type Watcher {
  pace: Pace,
  lookback: Lookback?,
  grouper: Grouper = Grouper.new(),
  latest_sources: List<Source> = [],
}

pub fn Watcher.new(now: MonotonicTime, take lookback: Lookback? = none) -> Watcher {
  Watcher { pace: Pace.new(now), lookback }
}

pub fn Watcher.after_read(
  edit self,
  now: MonotonicTime,
  is_caught_up: Bool,
  take sources: List<Source>,
) -> Arrival {
  claim Pace.after_read.calls.size == 1
  claim every Pace.after_read(_, time, was_caught_up) returned arrival {
    time == now and was_caught_up == is_caught_up and arrival == result
  }

  @latest_sources = sources
  @pace.after_read(now, is_caught_up)
}

// Returns a stamp for each of the batch's lines, or none at all without --since.
pub fn Watcher.stamps(edit self, batch: Batch, arrival: Arrival, now: Moment) -> List<Stamp> {
  claim if old @lookback is none { result.is_empty() }

  edit lookback = @lookback else return []
  lookback.stamps(batch, arrival, now, @pace.watched)
}

pub fn Watcher.add_line(edit self, line: Line) {
  claim @grouper.tally.lines_read == old @grouper.tally.lines_read + 1

  // What a pattern counts is this very line, with its own text and arrival.
  claim before pattern.Pattern.new(_, counted, _) { counted == line }
  claim before pattern.Pattern.add(_, _, counted, _) { counted == line }
  claim pattern.Pattern.new called or pattern.Pattern.add called

  @grouper.add_line(line)
}

pub fn Watcher.finish_round(edit self, now: Moment) {
  edit lookback = @lookback else return
  lookback.finish_round(@latest_sources, @pace.phase is :live, now)
}

fn Watcher.outlook(self) -> Outlook? {
  lookback = try @lookback
  lookback.outlook(@pace.watched)
}

pub fn Watcher.board(self, order: Order) -> Board {
  claim result.lines_read == @grouper.tally.lines_read
  claim result.now == @pace.second()
  claim identical(
    result.rows,
    ranking.in_order(ranking.rows(@grouper.tally, result.now, @outlook()), order),
  )

  // In neither order is something that needs attention below a pattern that doesn't.
  claim every upper in 0..result.rows.size {
    every lower in upper..result.rows.size {
      if ranking.needs_attention(result.rows[lower], result.now) {
        ranking.needs_attention(result.rows[upper], result.now)
      }
    }
  }

  now = @pace.second()
  outlook = @outlook()

  // The clock starts before the last of the existing lines are counted, and --since needs them all.
  is_unsettled = @lookback is not none and outlook is none
  Board {
    rows: ranking.in_order(ranking.rows(@grouper.tally, now, outlook), order),
    lines_read: @grouper.tally.lines_read,
    now,
    phase: if is_unsettled { :starting } else { @pace.phase },
    is_behind: @pace.is_behind(),
    onset: @lookback?.onset,
    short_logs: outlook?.short.logs else [],
  }
}

pub fn Watcher.watched_by(self, now: MonotonicTime) -> Duration { @pace.watched_by(now) }

pub fn Watcher.lines_read(self) -> Size { @grouper.tally.lines_read }

pub fn Watcher.sources(self) -> List<Source> { @latest_sources }

pub fn Watcher.current_id(self, id: Id) -> Id { @grouper.tally.current_id(id) }

pub fn Watcher.mark(edit self, id: Id, shown: [Text]) {
  claim before pattern.Pattern.mark(_, words) { words == shown }
  claim pattern.Pattern.unmark never called

  @grouper.mark(id, shown)
}

pub fn Watcher.unmark(edit self, id: Id) {
  claim pattern.Pattern.mark never called

  @grouper.unmark(id)
}

// Counts the files' lines until the task is canceled. With `tail_bytes`, it starts that far from
// their ends.
pub fn keep_reading(paths: [Path], tail_bytes: Size?, interval: Duration = poll_interval) {
  // Each round that's read is counted once, as it is, before the next is read.
  claim before count_round(round) {
    last Follower.poll returned polled and identical(polled, round)
  }

  claim before count_round(_) { count_round.calls.size + 1 == Follower.poll.calls.size }
  claim before Follower.poll(_, _, _) { count_round.calls.size == Follower.poll.calls.size }

  var follower = Follower.new(paths)
  if tail_bytes is some(bytes) { follower.skip_to_tail(bytes, Clock.monotonic()) }
  loop {
    now = Clock.monotonic()
    round = follower.poll(now, Watch.watched_by(now))
    if not count_round(round) { return }
    if tasks.sleep(if round.is_caught_up { interval } else { 0s }) is not :woke { return }
  }
}

// Hands a round's lines to the watch. Returns false if the task was canceled first.
fn count_round(round: Round) -> Bool {
  // Every line is added once, in order and as it is.
  claim if result { Watch.add_line.calls.size == lines_of(round.batches).size }
  claim before Watch.add_line(line) {
    Watch.add_line.calls.size < lines_of(round.batches).size
      and Kept { text: line.text, is_cut: line.is_cut }
        == lines_of(round.batches)[Watch.add_line.calls.size].0
  }

  // The lines get the arrival that the watch gave for this round, at the time on the clock. Those
  // that had piled up in their file get no time, and bring its absence with them.
  claim before Watch.after_read(now, is_caught_up, _) {
    is_caught_up == round.is_caught_up and last Clock.monotonic returned time and time == now
  }

  claim before Watch.add_line(line) {
    (_, is_piled_up, away) = lines_of(round.batches)[Watch.add_line.calls.size]
    last Watch.after_read returned arrival
      and line.arrival == (if is_piled_up { arrival.piled_up() } else { arrival })
      and line.absence == away
  }

  claim Watch.after_read.calls.size == 1

  // Only the watch stamps a line, so none has a stamp without --since.
  claim before Watch.add_line(line) {
    if line.stamp is some(stamp) { last Watch.stamps returned given and given.has(stamp) }
  }

  round_arrival = Watch.after_read(Clock.monotonic(), round.is_caught_up, round.sources)
  read_at = Clock.now()
  for done, batch in round.batches {
    invariant Watch.add_line.calls.size == lines_of(round.batches[..done]).size

    arrival = if batch.is_piled_up { round_arrival.piled_up() } else { round_arrival }
    stamps = Watch.stamps(batch, arrival, read_at)
    for at, kept in batch.lines {
      invariant Watch.add_line.calls.size == lines_of(round.batches[..done]).size + at

      Watch.add_line(Line {
        text: kept.text,
        is_cut: kept.is_cut,
        source: batch.source,
        arrival,
        absence: batch.absence,
        stamp: stamps.get(at),
      })

      if not tasks.yield_now() { return false }
    }
  }

  Watch.finish_round(read_at)
  true
}

// What's kept of each line, whether it had piled up, and in which absence.
spec fn lines_of(batches: [Batch]) -> [(Kept, Bool, Absence?)] {
  batches.flat_map(batch => batch.lines.map(kept => (kept, batch.is_piled_up, batch.absence)))
}
