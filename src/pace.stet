// Says when lines arrived. Lines that had piled up are read all at once, which would look like a
// burst in every pattern, so they get no time, and the watch's clock stands still meanwhile.
import ./history { Second }

// A second on the watch's clock, which starts at 0 when the reading has first caught up.
pub type WatchSecond = Second

// A longer pause between reads means that the program was suspended, or that the disk was stuck.
pub const longest_pause = 3s

pub type Arrival =
  | existing           // It was in a file before the watch had first caught up.
  | late(WatchSecond)  // It had piled up unread, and was found at this second.
  | live(WatchSecond)

pub fn Arrival.second(self) -> WatchSecond? {
  match self {
    :existing => none
    :late(second) | :live(second) => some(second)
  }
}

// The arrival of a line that had piled up in its own file, while the others were being read.
pub fn Arrival.piled_up(self) -> Arrival {
  claim result is not :live(_) and result.second() == @second()

  if self is :live(second) { :late(second) } else { self }
}

pub type Phase = starting | live | resuming

pub type Pace {
  pub readonly phase: Phase = :starting,
  pub readonly watched: Duration = 0s,
  last_read: MonotonicTime,
  last_caught_up: MonotonicTime,
}

pub fn Pace.new(now: MonotonicTime) -> Pace {
  claim result.phase is :starting and result.second() == 0

  Pace { last_read: now, last_caught_up: now }
}

pub fn Pace.second(self) -> WatchSecond { @watched.seconds() }

// What the clock will say if the next round of reads ends at `now`.
pub fn Pace.watched_by(self, now: MonotonicTime) -> Duration {
  pause = now - @last_read
  if @phase is :live and pause <= longest_pause { @watched + pause } else { @watched }
}

// Whether the files have been growing faster than they can be read, which makes the rates too low.
pub fn Pace.is_behind(self) -> Bool { @last_read - @last_caught_up > longest_pause }

// Call this after each round of reads. Returns the arrival of the lines that the round found.
pub fn Pace.after_read(edit self, now: MonotonicTime, is_caught_up: Bool) -> Arrival {
  // Lines that may have piled up get no time, and all others get the clock's.
  claim match result {
    :existing => old @phase is :starting
    :late(second) => second == @second()
      and (old @phase is :resuming or (old @phase is :live and now - old @last_read > 3s))
    :live(second) => second == @second() and old @phase is :live and now - old @last_read <= 3s
  }

  // The clock runs for just the time in which lines get one, so a pause can't look like a lull.
  claim @watched == old @watched + (if result is :live(_) { now - old @last_read } else { 0s })
  claim @watched == (old self).watched_by(now) and @last_read == now

  // A backlog lasts until every file has been read to its end, and no longer.
  claim (@phase is :live) == (result is :live(_) or (is_caught_up and now - old @last_read <= 3s))
  claim if @phase is :starting { old @phase is :starting }
  claim if @phase is :resuming { result is :late(_) }

  pause = now - replace(edit @last_read, now)
  if @phase is :live {
    if pause > longest_pause { @phase = :resuming } else { @watched += pause }
  }

  arrival: Arrival = match @phase {
    :starting => :existing
    :resuming => :late(@second())
    :live => :live(@second())
  }

  // If there was a pause, it may have come after the reads, and more has piled up since.
  if is_caught_up and pause <= longest_pause {
    @phase = :live
    @last_caught_up = now
  }

  arrival
}
