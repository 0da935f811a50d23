// These tests run the task that reads on a fake disk, and look at the board with no screen.
import file_details
import io
import sim
import system { FakeDisk }
import ./scene { append, play, wait }
import ./trend

with Fs, Disk, FileInfo, FileControl = FakeDisk.new(), Watch = Watcher.new(Clock.monotonic())

// The test runner keeps each read's buffer, so a scene that lasts for minutes has to read less
// often.
const seldom = 500ms

// Follows a.log and b.log, and lets `scene` act once it has had a second to catch up.
fn while_reading(scene: fn()) { while_reading_every(poll_interval, scene) }

fn while_reading_every(interval: Duration, scene: fn()) {
  play(() => keep_reading(["a.log", "b.log"], none, interval), () => wait(1s), scene)
}

// Lets `write` act so many times a second, and expects no burst after any of those seconds.
fn steadily(seconds: Int, rate: Int, write: fn()) {
  for _ in 0..seconds {
    for _ in 0..rate {
      write()
      wait(1s / rate)
    }

    expect Watch.board(:usual).rows.all(row => not row.trend.is_burst())
  }
}

// Writes a line to the file twice a second.
fn tick(path: Path, seconds: Int) {
  for _ in 0..2 * seconds {
    append(path, "tick\n")
    wait(500ms)
  }
}

fn fail_reads(seconds: Int, interval: Duration = poll_interval) {
  for _ in 0..1000 * seconds / interval.ms() { Disk.read_at_yielding.answer_next(:failed(:other)) }
}

// Counting

test "every kind of line is counted, and a sample names its own file" {
  append("a.log", "\n\r\n  \n\0\nsame\nsame\n17\n")
  append("b.log", "other\nhalf a li")
  while_reading(() => {
    rows = Watch.board(:usual).rows
    expect rows.map(row => (Int(row.pattern.count), row.pattern.samples[0].source))
      == [(5, "a.log"), (2, "a.log"), (1, "b.log")]
  })
}

test "a flood is read with no wait between reads, and a later line within a tenth of a second" {
  sim.set_max_delay(0ms)  // The fake disk's own time would be counted as waiting.
  while_reading(() => {
    append("a.log", "{"-".repeat(10_000)}\n".repeat(30))
    wait(110ms)
    expect Watch.lines_read() == 30
    append("a.log", "later\n")
    wait(110ms)
    expect Watch.lines_read() == 31
  })
}

type Step { is_in_a: Bool, piece: Piece, pause_ms: u8 }
type Piece = word | space | line_break

test "the count is the number of line breaks, however the writes fall" (steps: List<Step>) {
  while_reading(() => {
    for step in steps {
      append(if step.is_in_a { "a.log" } else { "b.log" }, match step.piece {
        :word => "word"
        :space => " "
        :line_break => "\n"
      })

      wait(Duration.from_ms(step.pause_ms))
    }

    wait(1s)
    expect Watch.board(:usual).lines_read == steps.count(step => step.piece is :line_break)
  })
}

test "a steady message stays in its pattern when a rare line widens another" {
  workers = "worker alpha has finished sending report via slow mail\n"
    + "worker alpha has finished sending report by fast post\n"
  cron = "cron job has finished sending report to billing team\n"
  append("a.log", each(workers + cron, cron + workers))
  while_reading(() => {
    steady = "worker alpha has finished sending report to billing team\n"
    steadily(30, 5, () => append("a.log", steady))
    append("a.log", "night shift has finished sending report to billing team\n")
    steadily(15, 5, () => append("a.log", steady))
    expect Watch.board(:usual).rows
        .map(row => (Int(row.pattern.count), row.pattern.template.text()))
      == [
        (227, "worker alpha has finished sending report 0"),
        (2, "0 has finished sending report to billing team"),
      ]
  })
}

// Lines that piled up

test "a large file's old lines are in no rate and aren't new, but the next line is both" {
  // This takes three reads, and each has a pattern of its own.
  for word in ["first", "second", "third"] {
    append("a.log", "{word} {"-".repeat(1000)}\n".repeat(60))
  }

  append("b.log", "")
  while_reading(() => {
    append("b.log", "fresh\n")
    wait(2s)
    expect Watch.board(:usual).rows.map(row => (Int(row.pattern.count), row.trend.recent.lines))
      == [(1, 1), (60, 0), (60, 0), (60, 0)]
    expect Watch.board(:usual).rows.map(row => row.standing) == [:new, :usual, :usual, :usual]
  })
}

test "lines that piled up while a file's reads were failing are counted, but aren't a burst" {
  while_reading(() => {
    tick("a.log", 60)
    fail_reads(30)
    tick("a.log", 35)
    row = Watch.board(:usual).rows[0]
    expect row.pattern.count == 190 and not row.trend.is_burst()
  })
}

test "the old lines of a file that appears are counted and can be new, but aren't a burst" {
  append("elsewhere", "tick\n".repeat(500) + "other\n")
  while_reading(() => {
    tick("a.log", 30)
    io.rename("elsewhere", "b.log")
    tick("a.log", 2)
    expect Watch.board(:usual).rows.map(row => (Int(row.pattern.count), row.standing))
      == [(1, :new), (564, :new)]
  })
}

fn requests(from: Int, to: Int) -> Text {
  List.filled_by(to - from, at => "INFO request {from + at} served\n").join("")
}

// a.log starts with 1,000 requests and gets one a second for 45 seconds. `rewrite` acts at 30 s.
fn count_with_rewrite(rewrite: fn()) -> Int {
  append("a.log", requests(0, 1000))
  var count = 0
  while_reading_every(seldom, () => {
    for number in 1000..1045 {
      if number == 1030 { rewrite() }
      steadily(1, 1, () => append("a.log", requests(number, number + 1)))
    }

    count = Watch.board(:usual).lines_read
  })

  count
}

test "a file that's cut back gives no burst" {
  expect count_with_rewrite(() => io.open_to_write("a.log").resize(requests(0, 500).size)) == 1545
}

test "a file that's overwritten in place gives no burst" {
  append("b.log", "INFO request 99999 served\n")
  count = count_with_rewrite(() => {
    io.open_to_write("b.log").write_at(0, io.read("a.log"))
    io.open_to_write("a.log").resize(0)
  })

  expect count == 2076
}

type Trouble =
  | reads_fail
  | rotated
  | rotated_unreadable
  | replaced_by_copy
  | old_file_appears
  | cut_back
  | overwritten

type Troubles = List<(Trouble, Seconds)> where it.size <= 2
type Seconds = Int where 0 <= it <= 7

fn recent_lines() -> Int { Watch.board(:usual).rows.sum(row => row.trend.recent.lines) }

// Keeps ticking, and expects each rate to have no more than the lines of its ten seconds, and of
// the three that a read may be late by.
fn check_rates(seconds: Int) {
  for _ in 0..seconds {
    tick("a.log", 1)
    expect recent_lines() <= 2 * (10 + 3)
  }
}

test "whatever befalls the files, a rate has only lines that were just written" (all: Troubles) {
  set_time_limit(120s)
  while_reading(() => {
    check_rates(12)
    for (trouble, seconds) in all {
      match trouble {
        :reads_fail => fail_reads(seconds)
        :rotated | :rotated_unreadable => io.rename("a.log", "a.log.1")
        :replaced_by_copy => io.save("a.log", io.read("a.log"))
        :old_file_appears => io.save("b.log", "tick\n".repeat(100))
        :cut_back => io.open_to_write("a.log").resize(max(io.read("a.log").size - 5 * seconds, 0))
        :overwritten => io.open_to_write("a.log").write_at(0, "{seconds} tick\n".repeat(100))
      }

      append("a.log", "")
      if trouble is :rotated_unreadable { file_details.chmod("a.log", 0o200) }
      check_rates(seconds)
      file_details.chmod("a.log", 0o600)
    }

    // Once the trouble is over, every line is in the rate again, give or take one at its edge.
    check_rates(15)
    expect 19 <= recent_lines() <= 21
  })
}

// Files that have been away

// Ticks twice a second from the start, in a file that's away from 20 s to 90 s.
fn tick_through_absence() {
  steadily(20, 2, () => append("a.log", "INFO tick\n"))
  if each(true, false) {
    io.rename("a.log", "a.log.1")
    steadily(70, 2, () => append("elsewhere", "INFO tick\n"))
    io.rename("elsewhere", "a.log")
  } else {
    fail_reads(70, seldom)
    steadily(70, 2, () => append("a.log", "INFO tick\n"))
  }
}

test "a steady pattern is no burst when its file comes back" {
  append("a.log", "")
  while_reading_every(seldom, () => {
    tick_through_absence()
    steadily(30, 2, () => append("a.log", "INFO tick\n"))
    row = Watch.board(:usual).rows[0]
    expect row.pattern.count == 240 and row.trend.ratio() is some(ratio) and 0.95 <= ratio < 1.05
  })
}

test "a real rise still shows when its file comes back" {
  append("a.log", "")
  while_reading_every(seldom, () => {
    tick_through_absence()
    for _ in 0..11 {
      append("a.log", "INFO tick\n".repeat(20))
      wait(1s)
    }

    expect Watch.board(:usual).rows[0].standing is :burst
  })
}

// The file is there for so many seconds, and then away.
type Outage { there: Stay, cause: Cause, away: Leave }
type Cause = reads_fail | missing | replaced_by_unreadable
type Stay = Int where 1 <= it <= 25
type Leave = Int where 4 <= it <= 60
type Outages = List<Outage> where it.size <= 2

// The fake disk reuses inodes and has no times of creation, so only its text tells a new file
// apart.
fn dated_tick(path: Path) { append(path, "{Clock.now().ms()} tick\n") }

fn tick_through(outage: Outage) {
  steadily(outage.there, 2, () => dated_tick("a.log"))
  match outage.cause {
    :reads_fail => fail_reads(outage.away * Fs.open_count(), seldom)
    :missing => io.remove("a.log")
    :replaced_by_unreadable => {
      io.save("a.log", "")
      file_details.chmod("a.log", 0o200)
    }
  }

  written: Path = if outage.cause is :missing { "elsewhere" } else { "a.log" }
  steadily(outage.away, 2, () => dated_tick(written))
  if outage.cause is :missing { io.rename(written, "a.log") }
  file_details.chmod("a.log", 0o600)
}

test "whatever keeps a file away, its patterns' past is the time that it was read" (all: Outages) {
  set_time_limit(120s)
  sim.set_max_delay(0ms)  // The seconds are counted by the ticks.
  dated_tick("a.log")
  while_reading_every(seldom, () => {
    for outage in all { tick_through(outage) }
    steadily(25, 2, () => dated_tick("a.log"))

    // The first second had no ticks, and an outage may take a second at either end with it.
    past = Watch.board(:usual).rows[0].trend.past
    there = 1 + all.sum(outage => outage.there) + 25 - 10
    expect there - 1 - 2 * all.size <= past.seconds <= there
    expect 2 * (past.seconds - 1) - 1 <= past.lines <= 2 * (past.seconds - 1) + 1
  })
}

fn trend_of(text: Str) -> trend.Trend {
  Watch.board(:usual).rows.first_where(row => row.pattern.template.text() == text)?.trend
    else panic("it has no row")
}

test "an absence and its lines leave the past of just the patterns that piled up" {
  sim.set_max_delay(0ms)
  append("a.log", "")
  append("b.log", "shared\nother\n")
  append("elsewhere", "shared\n")
  while_reading_every(seldom, () => {
    wait(250ms)
    steadily(20, 1, () => append("b.log", "shared\nother\n"))
    io.remove("a.log")
    steadily(20, 1, () => append("b.log", "shared\nother\n"))
    io.rename("elsewhere", "a.log")
    steadily(20, 1, () => append("b.log", "shared\nother\n"))
    expect trend_of("other").past == trend.Rate { lines: 50, seconds: 51 }
    expect trend_of("shared").past == trend.Rate { lines: 29, seconds: 30 }

    // The lines that were left out still count toward its place in the list.
    expect Watch.board(:usual).rows[0].pattern.template.text() == "shared"
  })
}

test "a file that's missing from the start leaves its patterns with no past yet" {
  append("b.log", "tick\n")
  while_reading_every(seldom, () => {
    steadily(40, 2, () => append("elsewhere", "tick\n"))
    io.rename("elsewhere", "a.log")
    steadily(19, 2, () => append("a.log", "tick\n"))
    expect not trend_of("tick").has_past()
    steadily(3, 2, () => append("a.log", "tick\n"))
    expect trend_of("tick").has_past()
  })
}
