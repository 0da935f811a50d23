import file_details
import system { FakeDisk }
import tasks
import ./scene { append, wait }

with Fs, Disk, FileInfo, FileControl = FakeDisk.new()

// Polls until there's nothing more to read, and returns the lines.
fn Follower.drain(edit self) -> List<Text> {
  var lines = List<Text>()
  loop {
    round = @poll(Clock.monotonic(), 0s)
    for batch in round.batches { lines.append(batch.lines.map(line => copy line.text)) }
    if round.is_caught_up { return lines }
  }
}

fn Follower.problems(edit self) -> List<Text?> {
  @poll(Clock.monotonic(), 0s).sources.map(source => source.problem)
}

// Polls once, and says of each file that gave lines whether they had piled up.
fn Follower.piled_up(edit self) -> List<Bool> {
  @poll(Clock.monotonic(), 0s).batches
    .filter(batch => not batch.lines.is_empty())
    .map(batch => batch.is_piled_up)
}

// Reading

test "each line of each file is read once, when it's complete" {
  append("a.log", "one\ntw")
  append("b.log", "three\n")
  var follower = Follower.new(["a.log", "b.log"])
  expect follower.drain() == ["one", "three"]
  expect follower.drain() == []
  append("a.log", "o\n")
  expect follower.drain() == ["two"]
}

test "a flood in one file doesn't hold up another" {
  append("a.log", "flood\n".repeat(30_000))
  append("b.log", "quiet\n")
  var follower = Follower.new(["a.log", "b.log"])
  round = follower.poll(Clock.monotonic(), 0s)
  expect not round.is_caught_up and round.batches[1].lines.map(line => line.text) == ["quiet"]
  expect round.batches[0].lines.size + follower.drain().size == 30_000
}

test "a file that has several names is read once" {
  append("a.log", "one\n")
  file_details.make_symlink("a.log", "current")
  var follower = Follower.new(["a.log", "a.log", "current", "a.log.1"])
  expect follower.drain() == ["one"]
  io.rename("a.log", "a.log.1")
  append("a.log", "two\n")
  expect follower.drain() == ["two"]
}

test "files on two disks are different, though they have the same inode" {
  append("a.log", "")
  follower = Follower.new(["a.log"])
  name = follower.names[0]
  stat = io.stat("a.log") else panic("it was just made")
  expect name.identify(stat) != name.identify(io.Stat { ..stat, device: stat.device + 1 })
}

// Names that can't be read

test "a missing file is reported, and read when it appears" {
  var follower = Follower.new(["a.log"])
  expect follower.problems() == ["no such file or folder"]
  append("a.log", "one\n")
  expect follower.drain() == ["one"] and follower.problems() == [none]
}

test "a folder is reported, and the other files are still read" {
  io.make_folders("old")
  append("a.log", "one\n")
  var follower = Follower.new(["old", "a.log"])
  expect follower.drain() == ["one"] and follower.problems() == ["it's a folder", none]
}

test "a device is reported, and isn't read" {
  var follower = Follower.new(["/dev/null"])
  expect follower.problems()[0] is not none and Fs.open_count() == 0
}

test "a read that fails is reported, and tried again from the same place" {
  append("a.log", "one\n")
  var follower = Follower.new(["a.log"])
  expect follower.drain() == ["one"]
  append("a.log", "two\n")
  Disk.read_at_yielding.answer_next(:failed(:other))
  expect follower.problems()[0] is not none
  expect follower.drain() == ["two"]
}

test "a file keeps its place, however long its name can't be looked up" {
  io.make_folders("logs")
  append("logs/a.log", "one\n")
  var follower = Follower.new(["logs/a.log"])
  expect follower.drain() == ["one"]
  file_details.chmod("logs", 0)
  wait(10m)
  expect follower.problems()[0] is not none

  file_details.chmod("logs", 0x1c0)
  append("logs/a.log", "two\n")
  expect follower.drain() == ["two"]
}

test "a file is read though the system won't say when it was made" {
  FileInfo.id_of.answer_next(each(:unsupported, :failed(:unsupported), :failed(:denied)))
  append("a.log", "one\n")
  var follower = Follower.new(["a.log"])
  expect follower.drain() == ["one"]
}

// Rotation

test "a rotated file is read to its end, and its half line isn't joined to the new file" {
  append("a.log", "one\n")
  var follower = Follower.new(["a.log"])
  expect follower.drain() == ["one"]
  append("a.log", "two\nhal")
  io.rename("a.log", "a.log.1")
  append("a.log", "three\n")
  expect follower.drain() == ["two", "three"]

  // The service hasn't reopened its log yet.
  append("a.log.1", "f\n")
  expect follower.drain() == ["half"]
}

// Rotates a file that has unread lines, lets `trouble` poll, and expects each line just once.
fn check_rotation(trouble: fn(edit Follower) -> List<Text>) {
  append("a.log", "one\ntw")
  var follower = Follower.new(["a.log"]), found = follower.drain()
  append("a.log", "o\n")
  io.rename("a.log", "a.log.1")
  append("a.log", "three\n")
  found.append(trouble(edit follower))
  found.append(follower.drain())
  expect found.sorted() == ["one", "three", "two"]
}

test "no line is lost or repeated while the disk fails now and then" {
  check_rotation((edit follower) => simulate(() => follower.drain() + follower.drain()))
}

type Step = write | write_half | rotate | empty | replace_whole | remove | poll

test "every complete line is read exactly once, whatever happens to the file" (steps: List<Step>) {
  var follower = Follower.new(["a.log", "a.log.1"])
  var written = List<Text>(), found = List<Text>(), half = "", is_unseen = false
  for number, step in steps {
    // No program could read lines that are destroyed before it has had a chance to look.
    if step is :empty or (step is :rotate | :replace_whole | :remove and is_unseen) {
      found.append(follower.drain())
    }

    is_unseen =
      step is :replace_whole or (step is not :poll and (is_unseen or not io.exists("a.log")))

    match step {
      :write => {
        append("a.log", "line {number}\n")
        written.push("{half}line {number}")
      }
      :write_half => append("a.log", "half {number} ")
      :rotate => if io.exists("a.log") { io.rename("a.log", "a.log.1") }
      :empty => io.open_to_write("a.log").resize(0)
      :replace_whole => {
        io.save("a.log", "saved {number}\n")
        written.push("saved {number}")
      }
      :remove => io.remove("a.log")
      :poll => found.append(follower.drain())
    }

    half = match step {
      :write_half => "{half}half {number} "
      :poll => half
      else => ""
    }
  }

  found.append(follower.drain())
  expect found.sorted() == written.sorted()
}

// Two of the three names are followed.
type Move = write(Slot) | swap(Slot, Slot) | wait
type Slot = first | second | unfollowed

test "a line is read once, however files move to and from the followed names" (moves: List<Move>) {
  for slot in Slot.all { append("./{slot}", "{slot}\n") }
  var follower = Follower.new(["first", "second"])
  var written = Slot.all.map(slot => "{slot}"), found = follower.drain()

  // The last move shows it the file that it hasn't been following.
  for number, move in moves + [:swap(:first, :unfollowed)] {
    match move {
      :write(slot) => {
        append("./{slot}", "line {number}\n")
        written.push("line {number}")
      }
      :swap(one, other) => if one != other {
        io.rename("./{one}", "spare")
        io.rename("./{other}", "./{one}")
        io.rename("spare", "./{other}")
      }
      :wait => wait(2m)
    }

    found.append(follower.drain())
  }

  expect found.sorted() == written.sorted()
}

// Closing a file, and opening it again

test "a rotated file is closed once it has been quiet for a minute, but not a named one" {
  append("a.log", "one\n")
  var follower = Follower.new(["a.log"])
  expect follower.drain() == ["one"]
  wait(10m)
  expect follower.drain() == []
  io.rename("a.log", "a.log.1")
  append("a.log", "two\n")
  expect follower.drain() == ["two"] and Fs.open_count() == 2
  wait(59s)
  append("a.log.1", "late\n")
  expect follower.drain() == ["late"] and Fs.open_count() == 2
  wait(61s)
  expect follower.drain() == [] and Fs.open_count() == 1
}

test "a removed file is closed after just a minute" {
  append("a.log", "one\n")
  var follower = Follower.new(["a.log"])
  expect follower.drain() == ["one"]
  io.remove("a.log")
  wait(59.9s)
  expect follower.drain() == [] and Fs.open_count() == 1
  wait(200ms)
  expect follower.drain() == [] and Fs.open_count() == 0
}

test "a rotated file stays open for as long as it's written to" {
  append("a.log", "one\n")
  var follower = Follower.new(["a.log"])
  expect follower.drain() == ["one"]
  io.rename("a.log", "a.log.1")

  // Each write is within a minute of the one before, and some are only part of a line.
  var found = List<Text>()
  for text in ["two\n", "th", "r", "ee\n", "four\n"] {
    wait(59s)
    found.append(follower.drain())
    append("a.log.1", text)
    found.append(follower.drain())
  }

  expect found == ["two", "three", "four"]
}

test "a rotated file isn't closed as quiet while its reads are failing" {
  check_rotation((edit follower) => {
    wait(2m)
    Disk.read_at_yielding.answer_next(:failed(:other))
    follower.drain()
  })
}

test "a file that was closed is read on from its place, when a link leads to it again" {
  append("blue.log", "one\ntw")
  append("green.log", "other\n")
  file_details.make_symlink("blue.log", "current")
  var follower = Follower.new(["current"])
  expect follower.drain() == ["one"]
  io.remove("current")
  file_details.make_symlink("green.log", "current")
  wait(2m)
  expect follower.drain() == ["other"] and Fs.open_count() == 1

  append("blue.log", "o\n")
  io.remove("current")
  file_details.make_symlink("blue.log", "current")
  expect follower.drain() == ["two"]
}

test "a new file that's given a closed one's inode is read from its start" {
  born = each(some(1), none)
  FileInfo.id_of.answer_next(:ok(unix.FileIdentity { mount: 0, created: born }))
  append("a.log", "one\n")
  var follower = Follower.new(["a.log"])
  expect follower.drain() == ["one"]
  io.rename("a.log", "inode")
  wait(2m)
  expect follower.drain() == [] and Fs.open_count() == 0

  // If the system doesn't say when a file was made, only its text can show that it's another.
  first = if born is none { "uno" } else { "one" }
  FileInfo.id_of.answer_next(:ok(unix.FileIdentity { mount: 0, created: born.map(at => at + 1) }))
  io.open_to_write("inode").write_at(0, "{first}\ntwo\n")
  io.rename("inode", "a.log")
  expect follower.drain() == [first, "two"]
}

// Rewriting

test "a file that's rewritten in place is read from its start, whatever its new size" {
  append("a.log", "one\nhalf")
  var follower = Follower.new(["a.log"])
  expect follower.drain() == ["one"]
  io.open_to_write("a.log").resize(0)
  line = each("x", "as long", "much longer than before")
  append("a.log", "{line}\n")
  expect follower.drain() == [line]
}

test "an emptied file's next line is read, though its writer goes on from its old offset" {
  append("a.log", "all is well\n".repeat(1000))
  var follower = Follower.new(["a.log"])
  expect follower.drain().size == 1000
  log = io.open_to_write("a.log")
  log.resize(0)
  log.write_at(12_000, "disk is gone\n")
  expect follower.drain() == ["disk is gone"]
}

test "a rewritten file is noticed although its last 1,023 bytes are as they were" {
  ending = "x".repeat(1022)
  append("a.log", "a{ending}\n"[..1000])
  var follower = Follower.new(["a.log"])
  expect follower.drain() == []
  append("a.log", "a{ending}\n"[1000..])  // The last read is shorter than what's compared.
  expect follower.drain() == ["a{ending}"]

  io.open_to_write("a.log").resize(0)
  append("a.log", "b{ending}\nnext\n")
  expect follower.drain() == ["b{ending}", "next"]
}

test "a file that's overwritten during a read is read once, from its start" {
  run_as_written()
  append("a.log", "one\nhal")
  var follower = Follower.new(["a.log"])
  expect follower.drain() == ["one"]
  log = io.open_to_write("a.log")
  delay = Duration.from_ms(each(0..10))
  (found, _) = tasks.all(
    () => follower.drain(),
    () => {
      wait(delay)
      log.write_at(0, "first\nsecond\nthird\n")
    },
  )

  expect found + follower.drain() == ["first", "second", "third"]
}

// --tail

test "a tail has only whole lines, and a later file is read from its start" {
  append("a.log", "one\ntwo\nthree\n")
  var follower = Follower.new(["a.log"])
  (bytes, count) = each((0, 0), (5, 0), (6, 1), (9, 1), (10, 2), (14, 3), (99, 3))
  follower.skip_to_tail(bytes, Clock.monotonic())
  expect follower.drain().size == count

  append("a.log", "four\n")
  expect follower.drain() == ["four"]
  io.save("a.log", "five\nsix\n")
  expect follower.drain() == ["five", "six"]
}

test "a file that's rewritten just after the skip to its tail is read from its start" {
  append("a.log", "one\ntwo\nthree\n")
  var follower = Follower.new(["a.log"])
  follower.skip_to_tail(each(0, 6), Clock.monotonic())
  io.open_to_write("a.log").resize(0)
  line = each("x", "much longer than all that was there")
  append("a.log", "{line}\n")
  expect follower.drain() == [line]
}

// Lines that piled up

test "lines have piled up if they're there at the first read, or after over 3 seconds unread" {
  append("a.log", "old\n".repeat(20_000))
  var follower = Follower.new(["a.log"])
  expect follower.piled_up() == [true] and follower.piled_up() == [true]
  (pause, is_piled_up) = each((2.9s, false), (3.1s, true))
  wait(pause)
  append("a.log", "next\n")
  expect follower.piled_up() == [is_piled_up]
  append("a.log", "last\n")
  expect follower.piled_up() == [false]
}

test "a rewritten file's lines have piled up, and later ones are fresh" {
  append("a.log", "a long old line\n")
  var follower = Follower.new(["a.log"])
  expect follower.piled_up() == [true]
  wait(each(0s, 1m))
  io.open_to_write("a.log").resize(0)
  append("a.log", "new\n")
  expect follower.piled_up() + follower.piled_up() == [true]
  append("a.log", "later\n")
  expect follower.piled_up() == [false]
}

// Polls once at this time on the watch's clock, and returns the absence of each batch with lines.
fn Follower.absences(edit self, watched: Duration) -> List<(Int, Int)?> {
  @poll(Clock.monotonic(), watched).batches
    .filter(batch => not batch.lines.is_empty())
    .map(batch => batch.absence.map(away => (Int(away.first), Int(away.last))))
}

// Follows a.log, which was last read at 20.5 s on the watch's clock.
fn follower_at_20() -> Follower {
  append("a.log", "first\n")
  var follower = Follower.new(["a.log"])
  expect follower.absences(0s) == [none] and follower.absences(20.5s) == []
  follower
}

test "an absence is over 3 seconds on the watch's clock, however long a pause was" {
  var follower = follower_at_20()
  io.remove("a.log")
  expect follower.absences(21s) == []
  wait(10m)
  append("a.log", "next\n")
  (watched, away) = each<(Duration, (Int, Int)?)>((23.5s, none), (23.6s, (20, 23)))
  expect follower.absences(watched) == [away]
}

test "all of a backlog has its absence, and a later rotation's lines have none" {
  var follower = follower_at_20()
  io.rename("a.log", "a.log.1")
  expect follower.absences(21s) == []
  append("a.log", "old\n".repeat(40_000))
  expect follower.absences(50s) == [(20, 50)] and follower.absences(51s) == [(20, 50)]

  // It goes away again before the rest has been read.
  wait(9s)
  expect follower.absences(60s) == [(20, 60)]
  append("a.log", "fresh\n")
  expect follower.absences(61s) == [none]
  io.save("a.log", "rotated\n")
  expect follower.absences(62s) == [none]
}

test "a file that was rewritten or renamed while its reads failed has its absence too" {
  var follower = follower_at_20()
  if each(true, false) { io.open_to_write("a.log").resize(0) } else { io.rename("a.log", "b") }
  append(if io.exists("b") { "b" } else { "a.log" }, "next\n")
  Disk.read_at_yielding.answer_next(:failed(:other))
  expect follower.absences(21s) == []
  wait(29s)
  expect follower.absences(50s) + follower.absences(50s) == [(20, 50)]
}

// Compressed files

type Format = gzip | zstd | xz | bzip2(level: u8)

fn start_of(format: Format) -> List<u8> {
  match format {
    :gzip => [0x1f, 0x8b]
    :zstd => [0x28, 0xb5, 0x2f, 0xfd]
    :xz => [0xfd, 0x37, 0x7a, 0x58, 0x5a, 0]
    :bzip2(level) => concat(["BZh{level % 10}1AY&SY"])
  }
}

// What the name holds when it's first read, and how many lines of text if it's text.
type Before = the_same(tail: u16?) | text(lines: u8)

test "however a compressed file comes and goes, just the text is read" (
  format: Format,
  body: List<u8>,
  before: Before,
  first_write: u8,
) {
  packed = concat([start_of(format), body, "\n".repeat(2000)])
  var follower = Follower.new(["a.log"])
  log = io.open_to_write("a.log")
  match before {
    :the_same(tail) => {
      log.add(packed)
      if tail is some(bytes) { follower.skip_to_tail(bytes, Clock.monotonic()) }
    }
    :text(lines) => {
      log.add("some text\n".repeat(lines))
      expect follower.drain().size == lines
      log.resize(0)
      log.add(packed[..first_write % 12])
      expect follower.drain() == []
      log.add(packed[first_write % 12..])
    }
  }

  expect follower.drain() == [] and follower.problems() == ["it's compressed"]
  if each(true, false) { log.resize(0) } else { io.remove("a.log") }
  append("a.log", "some text\n".repeat(2))
  expect follower.piled_up() + follower.piled_up() == [true] and follower.problems() == [none]
}

test "a file that only nearly begins as a compressed one does is read" (format: Format, at: u8) {
  var start = start_of(format)
  start[at % start.size] = '?'
  io.save("a.log", concat([start, "\n", start_of(format), "\n"]))
  var follower = Follower.new(["a.log"])
  if each(true, false) { follower.skip_to_tail(1000, Clock.monotonic()) }
  expect follower.drain().size == 2
}

test "a compressed file is closed a minute after it has lost its name" {
  io.save("a.log", start_of(:gzip))
  var follower = Follower.new(["a.log"])
  expect follower.problems() == ["it's compressed"]
  io.remove("a.log")
  wait(61s)
  expect follower.drain() == [] and Fs.open_count() == 0
}
