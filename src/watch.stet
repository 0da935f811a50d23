// What has been read so far, and the task that keeps reading. The screen only looks at it, so
// nothing that happens there can stop the counting.
import tasks
import ./follow { Follower, Source }

const poll_interval = 100ms

pub shared port Watch = Watcher { add_line, set_sources, summary }

pub type Watcher { lines_read: Size = 0, sources: List<Source> = [] }

pub fn Watcher.new() -> Watcher { Watcher {} }

pub fn Watcher.add_line(edit self, _line: Str) { @lines_read += 1 }

pub fn Watcher.set_sources(edit self, take sources: List<Source>) { @sources = sources }

pub fn Watcher.summary(self) -> (Size, List<Source>) { (@lines_read, @sources) }

// Counts the files' lines until the task is canceled.
pub fn keep_reading(paths: [Path]) {
  var follower = Follower.new(paths)
  loop {
    round = follower.poll(Clock.monotonic())
    Watch.set_sources(round.sources)
    for batch in round.batches {
      for line in batch.lines {
        Watch.add_line(line)
        if not tasks.yield_now() { return }
      }
    }

    if tasks.sleep(if round.is_caught_up { poll_interval } else { 0s }) is not :woke { return }
  }
}
