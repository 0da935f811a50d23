// What has been read so far, and the task that keeps reading. The screen only looks at it, so
// nothing that happens there can stop the counting.
import tasks
import ./follow { Follower, Source }
import ./grouper { Grouper }
import ./history { Second }
import ./pace { Arrival, Pace, Phase }
import ./pattern { Line }
import ./ranking { Row }
import ./tally { Id }

const poll_interval = 100ms

// The patterns as they were at one moment.
pub data Board { rows: List<Row>, lines_read: Size, now: Second, phase: Phase, is_behind: Bool }

pub shared port Watch = Watcher {
  after_read,
  add_line,
  board,
  lines_read,
  sources,
  current_id,
  set_familiar,
}

pub type Watcher { pace: Pace, grouper: Grouper = Grouper.new(), latest_sources: List<Source> = [] }

pub fn Watcher.new(now: MonotonicTime) -> Watcher { Watcher { pace: Pace.new(now) } }

pub fn Watcher.after_read(
  edit self,
  now: MonotonicTime,
  is_caught_up: Bool,
  take sources: List<Source>,
) -> Arrival {
  @latest_sources = sources
  @pace.after_read(now, is_caught_up)
}

pub fn Watcher.add_line(edit self, line: Line) {
  claim @grouper.tally.lines_read == old @grouper.tally.lines_read + 1

  @grouper.add_line(line)
}

pub fn Watcher.board(self) -> Board {
  claim result.lines_read == @grouper.tally.lines_read
  claim result.rows.sum(row => row.pattern.count) == result.lines_read

  now = @pace.second()
  Board {
    rows: ranking.rows(@grouper.tally, now),
    lines_read: @grouper.tally.lines_read,
    now,
    phase: @pace.phase,
    is_behind: @pace.is_behind(),
  }
}

pub fn Watcher.lines_read(self) -> Size { @grouper.tally.lines_read }

pub fn Watcher.sources(self) -> List<Source> { @latest_sources }

pub fn Watcher.current_id(self, id: Id) -> Id { @grouper.tally.current_id(id) }

pub fn Watcher.set_familiar(edit self, id: Id, is_familiar: Bool) {
  @grouper.set_familiar(id, is_familiar)
}

// Counts the files' lines until the task is canceled. With `tail_bytes`, it starts that far from
// their ends.
pub fn keep_reading(paths: [Path], tail_bytes: Size?) {
  var follower = Follower.new(paths)
  if tail_bytes is some(bytes) { follower.skip_to_tail(bytes, Clock.monotonic()) }
  loop {
    round = follower.poll(Clock.monotonic())
    arrival = Watch.after_read(Clock.monotonic(), round.is_caught_up, round.sources)
    for batch in round.batches {
      for text in batch.lines {
        Watch.add_line(Line { text, source: batch.source, arrival })
        if not tasks.yield_now() { return }
      }
    }

    if tasks.sleep(if round.is_caught_up { poll_interval } else { 0s }) is not :woke { return }
  }
}
