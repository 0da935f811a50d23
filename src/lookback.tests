// These tests run the task that reads with --since 10m, while the logs go on being written.
import clock { FakeClock }
import io
import sim
import system { FakeDisk }
import zone { Zone }
import ./cells
import ./follow
import ./outage { flow, noon_ms, service_log }
import ./pattern
import ./scene { append, play, wait }
import ./watch { Watch, Watcher }

with Clock = FakeClock { ms: noon_ms }, Fs, Disk, FileInfo, FileControl = FakeDisk.new()

fn watcher(has_onset: Bool = true) -> Watcher {
  onset = Onset.new(:ago(10m), Clock.now(), Zone.new_utc())
  lookback = Lookback.new(onset, ["a.log", "b.log"])
  Watcher.new(Clock.monotonic(), if has_onset { some(lookback) } else { none })
}

// Lets `scene` act from the first LIVE on. The test runner keeps each read's buffer, so this
// usually reads just twice a second.
fn while_reading(scene: fn(), tail_bytes: Size? = none, interval: Duration = 500ms) {
  sim.set_max_delay(0ms)  // The seconds are counted by the lines that are written.
  play(() => watch.keep_reading(["a.log", "b.log"], tail_bytes, interval), wait_for_live, scene)
}

fn wait_for_live() {
  wait(1ms)  // Otherwise the scene and the reads would tie, and either could come first.
  while Watch.board(:usual).phase is :starting { wait(1ms) }
}

// Each row's tag, its comparison and the last word of its pattern.
fn summary() -> List<Text> {
  Watch.board(:usual).rows.map(row => {
    word = row.pattern.template.words.last() else ""
    copy "{cells.tag(row.standing)} {cells.ratio(row.trend)} {word}".trim()
  })
}

const lifted: List<Text> = ["BURST ×40 billing", "NEW ×1.0 refused", "×1.0 in"]

fn keep_serving(path: Path, from: Int, to: Int) {
  for second in from..to {
    append(path, service_log(second, second + 1))
    wait(1s)
  }
}

test "a burst stays lifted while it lasts, and a new pattern stays new until it's familiar" {
  append("a.log", service_log(-1800, 0))
  with Watch = watcher() {
    while_reading(() => {
      for second in 0..600 {
        keep_serving("a.log", second, second + 1)
        expect summary() == lifted
      }

      for row in Watch.board(:usual).rows[..2] { Watch.mark(row.id, row.pattern.template.words) }

      expect summary() == ["burst ×40 billing", "×1.0 in", "fam. ×1.0 refused"]
    })
  }
}

test "neither an absence nor a pause changes the tags or the ratios" {
  append("a.log", service_log(-1800, 0))
  with Watch = watcher() {
    while_reading(() => {
      keep_serving("a.log", 0, 20)
      if each(true, false) {
        io.remove("a.log")
        keep_serving("elsewhere", 20, 80)
        io.rename("elsewhere", "a.log")
      } else {
        sim.block_core(1m)
        append("a.log", service_log(20, 80))
        wait(1s)
      }

      keep_serving("a.log", 80, 95)
      expect summary() == lifted
    })
  }
}

type Shortfall = begins_late | has_no_times | is_cut

test "a pattern with lines from a short log is no burst" {
  shortfall = each(Shortfall.all)
  append("a.log", flow("INFO tick", -1800, 0))
  append("b.log", match shortfall {
    :begins_late => flow("INFO tick", -120, 0, 100)
    :has_no_times => "INFO tick\n".repeat(12_000)
    :is_cut => flow("INFO tick", -1800, 0, 100)
  })

  with Watch = watcher() {
    while_reading(
      tail_bytes: if shortfall is :is_cut { some(1_000_000) } else { none },
      scene: () => {
        for second in 0..30 {
          expect Watch.board(:usual).rows[0].standing is :usual
          append("a.log", flow("INFO tick", second, second + 1))
          busy = flow("INFO tick", second, second + 1, 100)
          append("b.log", if shortfall is :has_no_times { "INFO tick\n".repeat(100) } else { busy })
          wait(1s)
        }

        expect summary() == ["×1.0 tick"] and Watch.board(:usual).short_logs == ["b.log"]
      },
    )
  }
}

test "a line that's read later is timed by the clock, whatever it says, and can burst" {
  append("a.log", flow("started", -1800, -1799))
  with Watch = watcher() {
    while_reading(() => {
      wait(5s)
      for second in 0..100 {
        append("a.log", flow("disk is on fire", -700, -699, if second < 90 { 1 } else { 5 }))
        if second == 89 { expect summary()[0] == "NEW ×1.0 fire" }
        wait(1s)
      }

      expect summary()[0] == "BURST ×5.0 fire"
      expect Watch.board(:usual).rows[0].began_at()?.seconds() == noon_ms / 1000 + 5
    })
  }
}

test "a new pattern is as it would be without --since, once it gets a line from a short log" {
  append("a.log", flow("started", -1800, -1799) + flow("user ann logged in", -60, 0))
  append("b.log", "")
  with Watch = watcher() {
    while_reading(() => {
      expect summary()[0] == "NEW ×1.0 in"
      append("b.log", "user bob logged in\n")
      wait(1s)
      expect summary() == ["- in", "- started"]
    })
  }
}

test "the rows that aren't lifted go by their last five minutes, and not by their fixed past" {
  append("a.log", flow("faded", -900, -400, 5) + flow("modest", -900, 0))
  with Watch = watcher() {
    while_reading(() => { expect summary() == ["×1.0 modest", "×0 faded"] })
  }
}

test "nothing is lifted, and it isn't LIVE, until the last existing line has been counted" {
  append("a.log", flow("started", -1800, -1799) + flow("fresh", -5, 0))
  round = follow.Follower.new(["a.log"]).poll(Clock.monotonic(), 0s)
  with Watch = watcher() {
    arrival = Watch.after_read(Clock.monotonic(), round.is_caught_up, round.sources)
    for at, stamp in Watch.stamps(round.batches[0], arrival, Clock.now()) {
      Watch.add_line(pattern.Line { text: round.batches[0].lines[at].text, arrival, stamp })
      expect Watch.board(:usual).phase is :starting and not summary().has("NEW - fresh")
    }

    Watch.finish_round(Clock.now())
    expect Watch.board(:usual).phase is :live and summary().has("NEW - fresh")
  }
}

// Writes an old message and a new one in each of these tenths of a second, with no fractions.
fn write_tenths(from: Int, to: Int) {
  for tenth in from..to {
    append(
      "a.log",
      flow("old", tenth / 10, tenth / 10 + 1) + flow("new", tenth / 10, tenth / 10 + 1),
    )
    wait(Moment.from_ms(noon_ms + 100 * (tenth + 1)) - Clock.now())
  }
}

test "a steady rate has no seam at the first LIVE, however long the catching up takes" {
  append("a.log", flow("old", -900, 0, 10) + flow("new", -100, 0, 10))
  tenths = each(0, 7, 203)
  with Watch = watcher() {
    write_tenths(0, tenths)
    while_reading(interval: 10ms, scene: () => {
      for tenth in tenths..tenths + 30 {
        expect Watch.board(:usual).rows.map(row => row.trend.recent.lines) == [100, 100]
        expect summary() == ["NEW ×1.0 new", "×1.0 old"]
        write_tenths(tenth, tenth + 1)
      }
    })
  }
}

// A log that has had a steady message since so many seconds before noon. It needs 900 to reach
// back.
type Steady { age: Age, rate: Rate, has_times: Bool }
type Age = Int where 0 <= it <= 1200
type Rate = Int where 1 <= it <= 6
type Tail = Int where 0 <= it <= 200_000

fn Steady.lines(self, from: Int, to: Int) -> Text {
  if @has_times { flow("tick", from, to, @rate) } else { "tick\n".repeat((to - from) * @rate) }
}

test "a steady message is never a burst, wherever its logs begin" (
  a: Steady,
  b: Steady,
  tail: Tail?,
) {
  set_time_limit(120s)
  append("a.log", a.lines(-a.age, 0))
  append("b.log", b.lines(-b.age, 0))
  with Watch = watcher() {
    while_reading(tail_bytes: tail.map(bytes => Size(bytes)), scene: () => {
      for second in 0..22 {
        expect Watch.board(:usual).rows.all(row => not row.trend.is_burst())
        append("a.log", a.lines(second, second + 1))
        append("b.log", b.lines(second, second + 1))
        wait(1s)
      }

      expect Watch.board(:usual).rows[0].trend.ratio() == 1.0
    })
  }
}

// With so few words, generated lines often fold and their patterns often merge.
type Word = ann | bob | cat | dog | error
type Entry { words: List<Word>, second: Written, is_in_a: Bool }
type Written = Int where -1000 <= it <= 50

fn Entry.write(self) {
  message = @words.first_items(6).map(word => "{word}").join(" ")
  append(if @is_in_a { "a.log" } else { "b.log" }, flow(message, @second, @second + 1))
}

// Starts at noon, on logs that begin in these seconds, and writes each of `later` a second apart.
fn board_after(
  has_onset: Bool,
  starts: (Int, Int),
  existing: [Entry],
  later: [Entry],
) -> watch.Board {
  Clock.ms += noon_ms - Clock.now().ms()
  io.save("a.log", flow("INFO started", starts.0, starts.0 + 1))
  io.save("b.log", flow("WARN started", starts.1, starts.1 + 1))
  for entry in existing { entry.write() }
  with Watch = watcher(has_onset) {
    while_reading(() => {
      for entry in later.first_items(25) {
        entry.write()
        wait(1s)
      }
    })

    Watch.board(:usual)
  }
}

test "--since changes no count and no pattern, and nothing at all for a short log's" (
  existing: List<Entry>,
  later: List<Entry>,
) {
  set_time_limit(120s)
  (since, plain) = (
    board_after(true, (-900, -899), existing, later),
    board_after(false, (-900, -899), existing, later),
  )
  expect since.short_logs == ["b.log"]
    and since.now == plain.now
    and since.rows.size == plain.rows.size
  for row in since.rows {
    other = plain.rows.first_where(each => each.id == row.id) else panic("it has no such pattern")
    expect row.pattern.count == other.pattern.count
      and row.pattern.template == other.pattern.template
    if row.pattern.samples.any(sample => sample.source == "b.log") {
      expect row.standing == other.standing and row.trend == other.trend
      expect row.periods(60, 5) == other.periods(60, 5)
    }
  }
}

test "whatever merges, each line of the 300 seconds is in one fixed past, and isn't in a NEW row" (
  existing: List<Entry>,
  later: List<Entry>,
) {
  set_time_limit(120s)
  rows = board_after(true, (-901, -901), existing, later).rows
  old_rows = rows.filter(row => row.has_fixed_past())
  expect old_rows.sum(row => row.trend.past.lines)
    == existing.count(entry => -900 <= entry.second < -600)
  for row in rows {
    // The samples are all of a small pattern's lines, and their numbers say which were there first.
    early = row.pattern.samples.filter(sample => sample.number < existing.size + 2)
    times = early.map(sample => copy sample.text[11..19])
    if times.any(time => time < "11:50:00") { expect row.standing is not :new }
    if row.pattern.count == row.pattern.samples.size {
      expect row.has_fixed_past() == times.any(time => time < "11:50:00")
      expect not row.has_fixed_past()
        or row.trend.past.lines == times.count(time => "11:45:00" <= time < "11:50:00")
    }
  }
}
