// Decides which of a file's lines piled up while it wasn't being read, and in which absence.
import ./absence { Absence }
import ./pace

// How a file's last read went, not counting one that the disk failed. After any but `read_at`,
// there's no telling when the file's text was written.
pub type LastRead = not_yet | found_rewritten | found_compressed | read_at(MonotonicTime)

// What comes before the offset `end` has piled up, and `absence` lasts until that has been read.
// `present_at` is the watch's clock at the file's last read, or before its first, when the name
// that led to it last had no problem.
pub type Backlog {
  pub readonly last_read: LastRead = :not_yet,
  pub readonly end: Size = 0,
  present_at: Duration,
  absence: Absence? = none,
}

pub fn Backlog.new(present_at: Duration) -> Backlog { Backlog { present_at } }

// Whether the file was read so lately that anything new in it has only just been written.
pub fn Backlog.is_up_to_date(self, now: MonotonicTime) -> Bool {
  @last_read is :read_at(then) and now - then <= pace.longest_pause
}

// Says that all of a file of this size has piled up.
pub fn Backlog.set_end(edit self, size: Size) { @end = size }

pub fn Backlog.has(self, offset: Size) -> Bool { offset < @end }

pub fn Backlog.note_compressed(edit self) { @last_read = :found_compressed }

pub fn Backlog.note_rewritten(edit self) {
  @last_read = :found_rewritten
  @end = 0  // That was an offset in the old text.
}

// Call this after a read has gone on from the offset `from` to `to`. Returns the absence that its
// lines piled up in.
pub fn Backlog.note_read(
  edit self,
  from: Size,
  to: Size,
  now: MonotonicTime,
  watched: Duration,
) -> Absence? {
  // If it went away again before its backlog was read, the two absences are one.
  if watched - @present_at > pace.longest_pause {
    @absence = Absence {
      first: @absence?.first else @present_at.seconds(),
      last: watched.seconds(),
    }
  }

  @last_read = :read_at(now)
  @present_at = watched
  away = if @has(from) { @absence } else { none }
  if not @has(to) { @absence = none }
  away
}
