// Follows log files by name, as they grow and as they're rotated, emptied or replaced.
//
// Names and open files are kept apart. A file is read once however many names lead to it, and it
// keeps its place when a rotation moves it from one name to another.
import io
import unix { FileInfo }
import ./absence { Absence }
import ./backlog { Backlog }
import ./compression { is_compressed }
import ./lines { Kept, Splitter }

// Each file gets a read of this size in turn, so that a flood in one doesn't starve the others.
const chunk_bytes = 65_536

// How much of what was last read is read again each time, to see whether it's still there. A size
// alone would miss a file that was emptied and has since grown past its old end.
const overlap_bytes = 1024

// A service goes on writing to a rotated file until it's told to reopen its log. So a file that
// has lost its name is only closed when it has been quiet for this long.
const linger_time = 60s

// A name from the command line, why it can't be read just now, and the file that it led to when it
// could last be looked up.
pub data Source { name: Text, problem: Text? = none, file: FileId? = none }

// The complete lines that one read found, from `offset` on. `is_piled_up` says that they may have
// been written long before it. If that's because the file was away, `absence` says when.
pub data Batch {
  source: Text,
  file: FileId,
  offset: Size,
  lines: List<Kept>,
  ending: Ending,
  is_piled_up: Bool,
  absence: Absence? = none,
}

// Whether a read left more to read, reached the file's end, or has to start again.
pub type Ending = more | end | rewritten

// `is_caught_up` says that every file was read to its end.
pub data Round { batches: List<Batch>, sources: List<Source>, is_caught_up: Bool }

type Compressed {}

// A device and an inode. No other file can take them over while this one is open.
pub type FileId = (Int, Int)

// `present_at` is the watch's clock when it last had no problem.
type Name { path: Path, source: Source, present_at: Duration = 0s }

// `created` tells a file from a later one that's given its inode, if the system reports it.
type OpenLog {
  id: FileId,
  file: io.File,
  created: Int?,
  name: Text,
  last_active: MonotonicTime,
  backlog: Backlog,
  place: Place = Place {},
}

type ClosedLog { created: Int?, place: Place }

// How far a file has been read. `overlap` is the bytes just before `offset`. `has_missed_start`
// says that the reading began inside the line that's under way.
type Place {
  offset: Size = 0,
  overlap: List<u8> = [],
  splitter: Splitter = Splitter.new(),
  has_missed_start: Bool = false,
}

// What a file now has from a place's overlap on, and whether the read reached the file's end.
type Chunk { bytes: List<u8>, is_last: Bool }

// `logs` has the oldest first, so a rotated file is read before the one that replaced it.
// `closed` has where each file was when it was last closed, since a name may lead to it again.
pub type Follower {
  names: List<Name>,
  logs: Map<FileId, OpenLog> = Map(),
  closed: Map<FileId, ClosedLog> = Map(),
}

pub fn Follower.new(paths: [Path]) -> Follower {
  Follower { names: paths.map(path => Name { path, source: Source { name: path.display() } }) }
}

// Skips all but the last `bytes` of each file that's there now. Call it before the first `poll`.
pub fn Follower.skip_to_tail(edit self, bytes: Size, now: MonotonicTime) {
  for edit name in @names { name.look_up(edit @logs, @closed, now) }
  for _, edit log in @logs {
    // If the file is failing, `poll` will say so, and it's safe to read all of it.
    log.place = Place.at_tail(log.file, bytes) catch _ { continue }
  }
}

// The place that's `bytes` from the end. It has an overlap like any other, or a file that's emptied
// before its first read would go unread until it had grown back.
fn Place.at_tail(file: io.File, bytes: Size) -> Place {
  size = file.size()
  offset = max(size - bytes, 0)
  start = max(offset - overlap_bytes, 0)
  overlap = file.read_exact(start, offset - start) else return Place {}  // It has just shrunk.

  // Only a read from the start would find out that it's compressed.
  first = file.read_exact(0, min(size, compression.longest_signature)) else return Place {}
  if is_compressed(first) { return Place {} }
  Place { offset, has_missed_start: overlap.last() is some(byte) and byte != '\n', overlap }
}

// Reads the next chunk of each file. One that can't be read is tried again in the next round.
// `watched` is the watch's clock, which stands still in a pause, so that a pause isn't an absence.
pub fn Follower.poll(edit self, now: MonotonicTime, watched: Duration) -> Round {
  // Each read gives one batch, and it's caught up just when none of them stopped short of the end.
  claim result.batches == OpenLog.read_chunk.calls.filter_map(call => call.result)
  claim result.is_caught_up == every OpenLog.read_chunk returned batch { batch.ending is :end }

  // No open file is passed over.
  claim OpenLog.read_chunk.calls.size >= @logs.size

  for edit name in @names { name.look_up(edit @logs, @closed, now) }

  var batches = List<Batch>(), is_caught_up = true
  for id, edit log in @logs {
    batch = log.read_chunk(now, watched) catch e {
      problem: Text = match e {
        Compressed(_) => "it's compressed"
        io.Error(failure) => {
          log.last_active = now  // It may have unread lines, so it mustn't be closed as quiet.
          "{failure.reason}"
        }
      }

      for edit name in @names {
        if name.source.file == some(id) { name.source.problem = problem }
      }

      continue
    }

    if batch.ending is not :end { is_caught_up = false }
    batches.push(batch)
  }

  for edit name in @names {
    if name.source.problem is none { name.present_at = watched }
  }

  @close_quiet(now)
  Round { batches, sources: @names.map(name => copy name.source), is_caught_up }
}

fn Follower.close_quiet(edit self, now: MonotonicTime) {
  // No file's place is forgotten.
  claim every id, log in old @logs {
    if @logs.has(id) {
      identical(@logs[id].place, log.place)
    } else {
      @closed.has(id)
        and identical(@closed[id], ClosedLog { created: log.created, place: log.place })
    }
  }

  for id, log in @logs {
    if not log.is_wanted(id, @names, now) {
      @closed[id] = ClosedLog { created: log.created, place: log.place }
    }
  }

  @logs.retain((id, log) => log.is_wanted(id, @names, now))
}

fn OpenLog.is_wanted(self, id: FileId, names: [Name], now: MonotonicTime) -> Bool {
  now - @last_active < linger_time or names.any(name => name.source.file == some(id))
}

fn Name.look_up(
  edit self,
  edit logs: Map<FileId, OpenLog>,
  closed: Map<FileId, ClosedLog>,
  now: MonotonicTime,
) {
  // A file that's already open never starts again, whichever name leads to it.
  claim every file, log in old logs { logs.has(file) and identical(logs[file].place, log.place) }

  // Nor does one that was closed.
  claim every file, log in logs {
    if not (old logs).has(file) and closed.get(file) is some(was) and was.created == log.created {
      identical(log.place, was.place)
    }
  }

  id = @open_once(edit logs, closed, now) catch e {
    // After any other failure the file may well be there still, so it keeps its place.
    if e.reason is :missing { @source.file = none }
    @source.problem = "{e.reason}"
    return
  }

  @source.file = id
  @source.problem = none
  logs[id].last_active = now
}

// Returns the file that this name leads to, and adds it to `logs` if it isn't there.
fn Name.open_once(
  self,
  edit logs: Map<FileId, OpenLog>,
  closed: Map<FileId, ClosedLog>,
  now: MonotonicTime,
) -> FileId {
  seen = @identify(io.stat(@path) else fail io.error(@path, :missing))
  if logs.has(seen) { return seen }

  // The name may have been given to another file since it was looked up.
  file = io.open(@path)
  opened = @identify(file.stat())
  if not logs.has(opened) {
    created = creation_time(file)
    place = if closed.get(opened) is some(was) and was.created == created {
      was.place
    } else {
      Place {}
    }

    logs[opened] = OpenLog {
      id: opened,
      file,
      created,
      name: @source.name,
      last_active: now,
      backlog: Backlog.new(@present_at),
      place,
    }
  }

  opened
}

fn creation_time(file: io.File) -> Int? {
  match FileInfo.id_of(file.handle) {
    :ok(identity) => identity.created
    :unsupported | :failed(:unsupported | :denied) => none  // A container may forbid the call.
    :failed(reason) => fail file.error(reason)
  }
}

// A read from a pipe or a device could wait for ever, so only regular files are followed.
fn Name.identify(self, stat: io.Stat) -> FileId {
  match stat.kind {
    :file => (stat.device, stat.inode)
    :folder => fail io.error(@path, :is_folder)
    else => fail io.error(@path, :not_file)
  }
}

// Reads on from the file's place, and says whether the lines that it finds had piled up.
fn OpenLog.read_chunk(edit self, now: MonotonicTime, watched: Duration) -> Batch {
  // It reads on once, from where it was, and the lines come back as they are.
  claim before Place.read_on(place, _) { identical(place, old @place) }
  claim if fails { identical(@place, old @place) }
  claim if succeeds {
    Place.read_on.calls.size == 1
      and every Place.read_on returned found { found == (result.lines, result.ending) }
  }

  claim if fails Compressed(_) { Place.read_on failed Compressed(_) }
  claim never uses Place.advance except [Place.read_on]
  claim never uses io.File.read_at except [Place.next_chunk]

  // A file that's still being written is never taken for a quiet one.
  claim if @place.offset != (old @place).offset { @last_active == now }

  // All that a file holds when it's first read, or after over 3 seconds unread, has piled up.
  claim if succeeds {
    if result.ending is :rewritten {
      @backlog.end == 0
    } else {
      result.is_piled_up == ((old @place).offset < @backlog.end)
        and if (old @backlog).last_read is :read_at(then) and now - then <= 3s {
          @backlog.end == (old @backlog).end
        } else {
          last io.File.size returned size and @backlog.end == size
        }
    }
  }

  // A file that has been rewritten or refused is like one that has never been read.
  claim if succeeds {
    @backlog.last_read == if result.ending is :rewritten { :found_rewritten } else { :read_at(now) }
  }

  claim if fails {
    @backlog.last_read
      == if fails Compressed(_) { :found_compressed } else { (old @backlog).last_read }
  }

  if not @backlog.is_up_to_date(now) { @backlog.set_end(@file.size()) }
  offset = @place.offset
  is_piled_up = @backlog.has(offset)
  (lines, ending) = @place.read_on(@file) catch Compressed(refusal) {
    @backlog.note_compressed()
    fail refusal
  }

  if ending is :rewritten or @place.offset != offset { @last_active = now }
  var batch = Batch { source: @name, file: @id, offset, lines, ending, is_piled_up }
  if ending is :rewritten {
    @backlog.note_rewritten()
  } else {
    batch.absence = @backlog.note_read(offset, @place.offset, now, watched)
  }

  batch
}

// Moves past the file's next chunk, and returns the lines that it completes.
fn Place.read_on(edit self, file: io.File) -> (List<Kept>, Ending) {
  claim before Place.next_chunk(place, _) { identical(place, old self) }
  claim if fails { identical(self, old self) }

  // The bytes that were read go to `advance`, and its lines come back as they are.
  claim before Place.advance(place, bytes) {
    identical(place, old self) and last Place.next_chunk returned chunk and bytes == chunk.bytes
  }

  claim if succeeds {
    Place.advance.calls.size == 1
      and every Place.advance returned lines {
        result.0 == (lines else []) and (result.1 is :rewritten) == (lines is none)
      }
  }

  claim if succeeds {
    last Place.next_chunk returned chunk
      and (result.1 is :end) == (chunk.is_last and Place.advance returned some(_))
  }

  // A file is refused just when a read from its start shows that it's compressed.
  claim before Place.advance(place, bytes) {
    place.offset != place.overlap.size
      or not bytes.starts_with(place.overlap)
      or not is_compressed(bytes)
  }

  claim if fails Compressed(_) {
    @offset == @overlap.size and last Place.next_chunk returned chunk and is_compressed(chunk.bytes)
  }

  chunk = @next_chunk(file)
  if @is_in_compressed(chunk.bytes) { fail Compressed {} }
  lines = @advance(chunk.bytes) else return ([], :rewritten)
  (lines, if chunk.is_last { :end } else { :more })
}

// Reads the overlap again, and what has come after it.
fn Place.next_chunk(self, file: io.File) -> Chunk {
  // It asks for new bytes, and has reached the end just when it gets fewer than it asked for.
  claim before io.File.read_at(_, at, buffer) {
    at == @offset - @overlap.size and buffer.size > @overlap.size
  }

  // It returns what was read. But new bytes only count if the overlap is still there after them.
  claim if succeeds {
    last io.File.read_at(_, at, buffer) returned size
      and result.is_last == (size < buffer.size)
      and if size <= @overlap.size {
        result.bytes == buffer[..size]
      } else {
        last io.File.read_exact(_, from, _) returned again
          and from == at
          and result.bytes == if again == some(@overlap) { buffer[..size] } else { [] }
      }
  }

  known = @overlap.size
  var bytes = List.filled(known + chunk_bytes, u8(0))
  size = file.read_at(@offset - known, edit bytes)
  is_last = size < bytes.size

  // A read can take several calls, so it may have an old text's overlap and a new one's end. With
  // no bytes, it's taken for the rewrite that it is.
  is_torn = size > known and file.read_exact(@offset - known, known) != some(@overlap)
  bytes.truncate(if is_torn { 0 } else { size })
  Chunk { bytes, is_last }
}

// Whether what the file now has from the overlap's start on shows it to be compressed. If it has
// been rewritten, that waits until `advance` has gone back to the start.
fn Place.is_in_compressed(self, bytes: [u8]) -> Bool {
  @offset == @overlap.size and bytes.starts_with(@overlap) and is_compressed(bytes)
}

// Takes what the file now has from the overlap's start on, and returns the lines that it completes.
// If the file was emptied or rewritten, it goes back to the start and returns none.
fn Place.advance(edit self, bytes: [u8]) -> List<Kept>? {
  claim (result is not none) == bytes.starts_with(old @overlap)

  // Each new line break gives one line, apart from the end of a line that --tail cut into.
  claim if result is some(lines) {
    fresh = bytes[(old @overlap).size..]
    breaks = fresh.count(byte => byte == '\n')
    @offset == old @offset + fresh.size
      and @overlap == bytes.last_items(1024)
      and lines.size == (if old @has_missed_start and breaks > 0 { breaks - 1 } else { breaks })
      and @has_missed_start == (old @has_missed_start and breaks == 0)
  }

  // The rest of its unfinished line will never come, so that's never joined to the new text.
  claim if result is none {
    @offset == 0 and @overlap.is_empty() and @splitter == Splitter.new() and not @has_missed_start
  }

  chunk = bytes.strip_prefix(@overlap) else {
    self = Place {}
    return none
  }

  @offset += chunk.size
  @overlap = copy bytes.last_items(overlap_bytes)
  var lines = @splitter.push(chunk)
  if @has_missed_start and not lines.is_empty() {
    lines.remove(0)
    @has_missed_start = false
  }

  lines
}
