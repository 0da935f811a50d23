// Times the lines that the files hold at the start, and finds the logs that don't reach back far
// enough to give their patterns a past.
import ./follow { Batch, FileId, Source }
import ./onset { Onset, past_length }
import ./timestamp

// `log` is the shortest name of the log that this one is in. `files` are those that it has led to.
type Name { number: Size, log: Text, files: Set<FileId> = Set(), is_unreadable: Bool = false }

// `name` is the one that its lines come under. `is_cut` says that --tail skipped its beginning, and
// `has_lost_lines` that it was rewritten before it had been read to its end.
type File {
  name: Text,
  is_cut: Bool,
  first_time: Moment? = none,
  latest_time: Moment? = none,
  is_at_end: Bool = false,
  has_lost_lines: Bool = false,
}

pub type Survey {
  names: Map<Text, Name>,
  files: Map<FileId, File> = Map(),
  has_looked: Bool = false,
}

// `logs` has each one's shortest name, and `sources` the numbers that their lines come under.
pub data ShortLogs { logs: List<Text>, sources: Set<Size> }

pub fn Survey.new(followed: [Text]) -> Survey {
  var names = Map<Text, Name>()
  for number, name in followed {
    log = followed.filter(other => is_rotation(name, other)).min_by(other => other.size) else name
    names[name] = Name { number, log }
  }

  Survey { names }
}

// Whether `name` is `shorter` with a dot or a dash, a digit and anything more.
fn is_rotation(name: Str, shorter: Str) -> Bool {
  name.bytes.strip_prefix(shorter) is some(['.' | '-', '0'..='9', ..])
}

// A number for a followed name, which takes less room in each pattern than the name would.
pub fn Survey.source_number(self, name: Str) -> Size { @names[name].number }

// Returns the time of each of a batch's lines, or none for those before their file's first time.
pub fn Survey.time_lines(edit self, batch: Batch, onset: Onset, now: Moment) -> List<Moment?> {
  @names[batch.source].files.add(batch.file)
  edit file =
    @files.get_or_insert(batch.file, File { name: batch.source, is_cut: batch.offset > 0 })
  if batch.ending is :rewritten and not file.is_at_end { file.has_lost_lines = true }
  if batch.ending is not :rewritten { file.is_at_end = batch.ending is :end }

  var times = List<Moment?>()
  for line in batch.lines {
    file.latest_time =
      timestamp.first_in(line.text, onset.local, now, file.latest_time) else file.latest_time
    file.first_time = file.first_time else file.latest_time
    times.push(file.latest_time)
  }

  times
}

// Call this after each round of reads, up to the one that catches up.
pub fn Survey.note_sources(edit self, sources: [Source], is_last: Bool) {
  for source in sources {
    edit name = @names[source.name]
    if source.file is some(file) { name.files.add(file) }
    if source.problem is not none and (is_last or not @has_looked) { name.is_unreadable = true }
  }

  @has_looked = true
}

pub fn Survey.short_logs(self, onset: Moment) -> ShortLogs {
  var short = ShortLogs { logs: [], sources: Set() }
  for log, shortest in @names {
    if shortest.log != log { continue }
    members = @names.filter_map((_, name) => if name.log == log { some(copy name) } else { none })

    // A file that has never been read, such as a compressed one, has no entry.
    files = members.flat_map(name => name.files.filter_map(id => copy @files.get(id)))
    if not is_short(shortest.is_unreadable, files, onset) { continue }
    short.logs.push(log)
    for name in members { short.sources.add(name.number) }

    // A file that several names lead to may be read under another log's.
    for file in files { short.sources.add(@source_number(file.name)) }
  }

  short
}

fn is_short(is_unreadable: Bool, files: [File], onset: Moment) -> Bool {
  is_unreadable
    or not files.any(file => file.reaches_back(onset))
    or files.any(file => file.is_cut and not file.reaches_back(onset))
    or files.any(file => file.has_lost_lines or not file.is_at_end)
}

fn File.reaches_back(self, onset: Moment) -> Bool {
  @first_time is some(first) and first <= onset - past_length
}
