import file_details
import io
import system { FakeDisk }
import zone { Zone }
import ./follow { Follower }
import ./outage { at }

with Fs, Disk, FileInfo, FileControl = FakeDisk.new()

const onset_time = "2027-01-06T11:50:00Z"

fn line_at(clock: Str) -> Text { "2027-01-06T{clock}Z tick\n" }

type Reading { follower: Follower, survey: Survey, times: List<Moment?> = [] }

fn reading(paths: [Path]) -> Reading {
  Reading { follower: Follower.new(paths), survey: Survey.new(paths.map(path => path.display())) }
}

// Reads one round at noon, with the onset at 11:50, and says whether it caught up.
fn Reading.poll(edit self) -> Bool {
  onset = Onset { moment: at(onset_time), local: Zone.new_utc() }
  round = @follower.poll(Clock.monotonic(), 0s)
  for batch in round.batches {
    @times.append(@survey.time_lines(batch, onset, at("2027-01-06T12:00:00Z")))
  }

  @survey.note_sources(round.sources, round.is_caught_up)
  round.is_caught_up
}

fn Reading.finish(edit self) -> ShortLogs {
  while not @poll() {}
  @survey.short_logs(at(onset_time))
}

fn short_among(paths: [Path], tail: Size? = none) -> List<Text> {
  var all = reading(paths)
  if tail is some(bytes) { all.follower.skip_to_tail(bytes, Clock.monotonic()) }
  all.finish().logs
}

test "a line with no time has that of the line before it in its own file, across reads" {
  io.save("a.log", "leftover\n" + line_at("11:00:00") + "{"-".repeat(70_000)}\n")
  io.save("b.log", "leftover\n" + line_at("11:30:00"))
  var both = reading(["a.log", "b.log"])
  _ = both.finish()
  (in_a, in_b) = (at("2027-01-06T11:00:00Z"), at("2027-01-06T11:30:00Z"))
  expect both.times == [none, in_a, none, in_b, in_a]
}

test "a log has to have its first time at least 300 seconds before the onset" {
  (text, is_short) = each(
    (line_at("11:45:00"), false),
    ("leftover\n" + line_at("11:45:00"), false),
    (line_at("11:45:00.001"), true),
    (line_at("11:46:00") + line_at("11:00:00"), true),
    (copy "no time\n", true),
    (copy "", true),
  )
  io.save("a.log", text)
  expect short_among(["a.log"]).has("a.log") == is_short
}

test "a name is one log with those that add a dot or a dash and a digit" {
  (older, is_same_log) = each<(Path, Bool)>(
    ("a.log.1", true),
    ("a.log-20270105", true),
    ("a.log.1.old", true),
    ("a.log.old", false),
    ("a.log1", false),
    ("a.log.", false),
    ("a.1.log", false),
  )
  io.save(older, line_at("11:00:00"))
  io.save("a.log", line_at("11:55:00"))
  expect short_among([older, "a.log"]).is_empty() == is_same_log
}

test "rotations are one log only through a shorter name that's followed" {
  io.save("a.log.2", line_at("11:00:00"))
  io.save("a.log.1", line_at("11:55:00"))
  io.save("a.log.1.2", line_at("11:56:00"))
  io.save("a.log", "")
  expect short_among(["a.log.1.2", "a.log.2", "a.log.1"]) == ["a.log.1"]
  expect short_among(["a.log.1.2", "a.log.2", "a.log.1", "a.log"]) == []
}

test "only a log's shortest name has to be readable at the start" {
  io.save("a.log.1", line_at("11:00:00"))
  io.save("b.log", line_at("11:00:00"))
  if each(true, false) {
    for path in ["a.log", "b.log.1"] { io.save("./{path}", [0x1f, 0x8b]) }
  }

  expect short_among(["a.log.1", "a.log", "b.log", "b.log.1", "a.log"]) == ["a.log"]
}

test "a file that --tail cut has to reach back itself" {
  io.save("a.log.1", line_at("11:00:00"))
  io.save("a.log", line_at("11:40:00") + line_at("11:45:00") + line_at("11:46:00"))
  size = line_at("11:00:00").size
  (lines, is_short) = each((1, true), (2, false), (3, false))
  expect short_among(["a.log", "a.log.1"], lines * size).has("a.log") == is_short

  io.save("a.log", "no time\n".repeat(100))
  expect short_among(["a.log", "a.log.1"], lines * size) == ["a.log"]
}

test "a file is in the log of each name that leads to it" {
  io.save("a.log.1", line_at("11:00:00"))
  io.save("a.log", line_at("11:55:00"))
  file_details.make_symlink("a.log", "current")
  file_details.make_symlink("a.log.1", "previous")
  var all = reading(["a.log", "a.log.1", "current", "previous"])
  expect all.finish() == ShortLogs { logs: ["current"], sources: Set.of([0, 2]) }
  expect short_among(["previous", "current", "a.log", "a.log.1"]) == ["current"]
}

type Trouble = nothing | rotated | rewritten | reads_fail

test "a log is short if part of a file goes unread" {
  io.save("a.log", line_at("11:55:00"))
  io.save("a.log.1", line_at("11:00:00").repeat(3000))
  var all = reading(["a.log.1", "a.log"])
  expect not all.poll()
  trouble = each(Trouble.all)
  match trouble {
    :nothing => {}
    :rotated => io.rename("a.log.1", "a.log.2")
    :rewritten => io.open_to_write("a.log.1").resize(0)
    :reads_fail => Disk.read_at_yielding.answer_next(:failed(:other))
  }

  expect all.finish().logs.has("a.log") == (trouble is :rewritten | :reads_fail)
}

test "while another file is being read, a log may be emptied, but mustn't stay away" {
  io.save("a.log", line_at("11:00:00"))
  io.save("b.log", line_at("11:00:00").repeat(6000))
  var all = reading(["a.log", "b.log"])
  expect not all.poll()
  io.open_to_write("a.log").resize(0)
  io.rename("a.log", "elsewhere")
  expect not all.poll()
  is_back = each(true, false)
  if is_back { io.rename("elsewhere", "a.log") }
  expect all.finish().logs.is_empty() == is_back
}
