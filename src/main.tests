// These tests run the real main on a fake terminal. Time is simulated, so waiting takes no time.
import clock { FakeClock }
import sockets { FakeSignals }
import system { FakeDisk, FakeEnv, FakeLog, FakeStdin, FakeStdout }
import unix { FakeTerminal }
import extra/tui
import ./drawn
import ./outage { flow, noon_ms, request, service_log }
import ./scene { append, play, wait }

with Clock = FakeClock { ms: noon_ms },
  Env = FakeEnv { vars: Map(), arguments: ["a.log", "b.log"] },
  Fs, Disk, FileInfo, FileControl = FakeDisk.new(),
  Log = FakeLog.new(),
  Signals = FakeSignals.new(),
  Stdin = FakeStdin { input: [], stays_open: true },
  Stdout, Console = FakeStdout.new(),
  Terminal = FakeTerminal.new()

fn frame() -> tui.Frame {
  var pane = tui.Pane.new(80, 24, 0)
  _ = pane.push(Stdout.out)
  pane.frame(0)
}

fn screen() -> Text { frame().text() }

fn screen_lines() -> List<Text> { drawn.lines(frame()) }

fn listed() -> List<Text> { drawn.listed(frame()) }

// The fake keyboard is next read when the screen is refreshed.
fn press(keys: Str) {
  Stdin.after(0s, keys)
  wait(1s)
}

fn run_main() { _ = main() }

// Lets `scene` act once the program has run for a second.
fn while_running(scene: fn()) { play(run_main, () => wait(1s), scene) }

// Lets `scene` see the first LIVE screen.
fn at_first_live(scene: fn()) { play(run_main, wait_for_live, scene) }

fn wait_for_live() {
  while not screen().contains("LIVE") { wait(50ms) }
}

// Starting and stopping

test "it needs a file" {
  Env.arguments = []
  expect main() == 2
}

test "it says so if there's no terminal" {
  Terminal.attached = false
  expect main() == 1 and Log.lines.any(line => line.contains("can't use the terminal"))
}

test "q quits, and the terminal is put back" {
  run_as_written()  // If the q were lost, the program would rightly keep running.
  Stdin.after(2s, "q")
  expect main() == 0 and Terminal.mode is :normal
}

test "Ctrl-C isn't a success" {
  run_as_written()
  Stdin.after(1s, "\x03")
  expect main() == 130
}

test "the terminal is put back after SIGTERM" {
  run_as_written()  // If the signal were lost, the program would rightly keep running.
  Signals.after(1s, :term)
  _ = main()
  expect Terminal.mode is :normal and Signals.exit_signal == :term
}

// Following files

test "lines are counted as they're written, and a missing file is named" {
  append("a.log", "started\n")
  while_running(() => {
    expect screen().contains("1 line") and screen().contains("b.log: no such file")
    append("b.log", "ready\nhalf a li")
    wait(1s)
    expect screen().contains("2 lines") and not screen().contains("no such file")
  })
}

test "lines are counted through a rotation while the view is frozen" {
  append("a.log", "job 1 done\n")
  while_running(() => {
    Stdin.after(0s, " ")
    wait(1s)
    append("a.log", "job 2 done\nhalf a li")
    io.rename("a.log", "a.log.1")
    append("a.log", "job 3 done\n")
    append("b.log", "disk is full\n")
    wait(1s)
    expect screen().contains("1 line in 1 pattern  +3 lines since")
    expect not screen().contains("disk is full")

    Stdin.after(0s, " ")
    wait(1s)
    expect screen().contains("4 lines in 2 patterns") and screen().contains("disk is full")
  })
}

test "a frozen view still says which file it's waiting for" {
  Env.arguments = ["a.log"]
  append("a.log", "tick\n")
  while_running(() => {
    press(" ")
    frozen = listed()
    expect frozen.size == 1 and screen().contains("resume")
    io.rename("a.log", "elsewhere")
    wait(1s)
    expect screen_lines()[1] == "Waiting for a.log: no such file or folder" and listed() == frozen

    append("a.log", "tock\n")
    wait(1s)
    expect screen_lines()[0] == "FROZEN 1 line in 1 pattern +1 line since"
    expect not screen().contains("Waiting") and listed() == frozen
  })
}

test "--tail 0 counts only what's written from now on" {
  Env.arguments = ["--tail", "0", "a.log"]
  append("a.log", "old\n")
  while_running(() => {
    append("a.log", "fresh\n")
    wait(1s)
    expect screen().contains("1 line in 1 pattern  1 new")
  })
}

test "--tail 1 counts the lines in the last million bytes" {
  Env.arguments = ["--tail", "1", "a.log"]
  append("a.log", "{"-".repeat(99_999)}\n".repeat(12))
  while_running(() => { expect screen().contains("10 lines in 1 pattern") })
}

test "a bad --tail is refused before the screen is taken" {
  run_as_written()
  Env.arguments = ["--tail", each("-1", "1.5", "x"), "a.log"]
  expect main() == 2 and Log.lines[0].contains("--tail") and Stdout.out.is_empty()
}

const compressed_starts: List<List<u8>> = [
  [0x1f, 0x8b, 8, 0],
  [0x28, 0xb5, 0x2f, 0xfd],
  [0xfd, 0x37, 0x7a, 0x58, 0x5a, 0],
  copy "BZh91AY&SY".bytes,
]

test "compressed files are reported, and none of them is counted" {
  Env.arguments = ["a.log", "old0", "old1", "old2", "old3"]
  if each(true, false) { Env.arguments = ["--tail", "1"] + Env.arguments }
  append("a.log", "INFO request 1 served\n".repeat(3))
  for at, start in compressed_starts {
    io.save("old{at}", concat([
      start,
      "{"-".repeat(9999)}\n".repeat(if at == 0 { 110 } else { 1 }),
    ]))
  }

  while_running(() => {
    expect screen().contains("LIVE  3 lines in 1 pattern")
    expect screen().contains("Waiting for old0: it's compressed (and 3 more)")
  })
}

test "a file is judged by what it holds now, and not by its name" {
  Env.arguments = ["notes.gz", "b.log"]
  append("notes.gz", "BZh is how bzip begins\n")
  append("b.log", "")
  while_running(() => {
    io.open_to_write("b.log").add(concat([compressed_starts[0], "packed\nbytes\n"]))
    wait(1s)
    expect screen().contains("1 line in") and screen().contains("b.log: it's compressed")

    io.save("b.log", "one\ntwo\n")
    wait(1s)
    expect screen().contains("3 lines in") and not screen().contains("compressed")
  })
}

// Where a long line is cut

test "a request has failed only if its line's first 4,096 bytes say so" {
  (size, ending, has_failed) = each(
    (4095, " 12", true),
    (4095, "\r", true),
    (4096, "", true),
    (4096, "\r", true),
    (4095, "é", false),
    (4096, "0 12", false),
    (4096, " 12", false),
    (4096, "\r\r", false),
    (4097, "", false),
  )
  line = `"GET /a HTTP/1.1" 503`
  append("a.log", "{line}\n{line.pad_start(size)}{ending}\n")
  while_running(() => {
    expect screen()
      .contains(if has_failed { "2 lines in 1 pattern" } else { "2 lines in 2 patterns" })
  })
}

test "a JSON line's own level counts only if it ends in the first 4,096 bytes" {
  (size, color) = each((4096, tui.Color.red), (4097, tui.Color.usual))
  ending = `"level":"error"`
  Env.vars["TERM"] = "xterm"
  append("a.log", `{"kind":"trace",`.pad_end(size - ending.size) + ending + "}\n")
  while_running(() => { expect drawn.colors(frame()) == [color] })
}

// The onset that --since gives

test "the header gives the onset in local time" {
  (when, rule, shown) = each(
    ("10m", "UTC", "11:50:00"),
    ("24h", "UTC", "12:00:00"),
    ("0s", "UTC", "12:00:00"),
    ("13:00", "UTC", "13:00:00"),
    ("10m", "EET-2", "13:50:00"),
  )
  Env.arguments = ["--since", when, "a.log"]
  Env.vars["TZ"] = rule
  while_running(() => {
    expect screen().contains("LIVE  0 lines in 0 patterns  since {shown}")
  })
}

test "a bad --since is refused before the screen is taken" {
  run_as_written()
  Env.arguments = ["--since", each("10", "-5m", "1.5h", "25h", "24:00"), "a.log"]
  expect main() == 2 and Log.lines[0].contains("--since") and Stdout.out.is_empty()
}

test "a time zone that the machine doesn't have only matters to --since" {
  Env.vars["TZ"] = "Nowhere/Atlantis"
  while_running(() => {
    expect screen().contains("LIVE") and not screen().contains("since")
  })

  Env.arguments = ["--since", "10m", "a.log"]
  expect main() == 2 and Log.lines[0].contains("--since needs the local time zone")
}

// What --since lifts

const outage_rows: List<Text> = [
  "BURST 4,104 8.0 ×40 ▇▇▇▇▇▇▇▇▇▇▇▇ __ WARN retrying call to billing",
  "NEW 840 2.0 ×1.0 ▇▇▇▇▇▇▇▇▇▇▇▇ __ ERROR connection to __ refused",
  "36,000 20 ×1.0 ▇▇▇▇▇▇▇▇▇▇▇▇ __ INFO user ann logged in",
]

test "the first LIVE screen lifts what has changed since the onset" {
  Env.arguments = ["--since", each("10m", "600s", "11:50", "11:50:00"), "app.log"]
  append("app.log", service_log(-1800, 0))
  at_first_live(() => {
    expect screen_lines()[0] == "LIVE 40,944 lines in 3 patterns 1 burst 1 new since 11:50:00"
    expect listed() == outage_rows
  })
}

test "without --since, the counts are the same and nothing is lifted" {
  Env.arguments = ["app.log"]
  append("app.log", service_log(-1800, 0))
  at_first_live(() => {
    expect screen_lines()[0] == "LIVE 40,944 lines in 3 patterns"
    expect listed().map(row => copy row.cut(' ').0) == ["36,000", "4,104", "840"]
  })
}

test "with --since 0s, what's going on is the past" {
  Env.arguments = ["--since", "0s", "app.log"]
  append("app.log", service_log(-1800, 0))
  at_first_live(() => {
    expect screen_lines()[0] == "LIVE 40,944 lines in 3 patterns since 12:00:00"
    expect listed()[1].starts_with("4,104 8.0 ×1.0")
  })
}

test "a pattern that merges with an old one has its fixed past, and isn't new" {
  append("a.log", flow("started", -1800, -1799) + flow("user ann logged in from home", -300, 0, 5))
  append("b.log", flow("started", -1800, -1799) + flow("user bob logged in from home", -660, -600))
  Env.arguments = ["--since", "10m"] + each<List<Text>>(["a.log", "b.log"], ["b.log", "a.log"])
  at_first_live(() => {
    expect listed()
      == ["BURST 1,560 5.0 ×25 ▇▇▇▇▇▇▇▇▇▇▇▇ __ user __ logged in from home", "2 0 - __ started"]
  })
}

fn write_crash(started: Str) {
  Env.arguments = ["--since", "10m", "a.log"]
  append(
    "a.log",
    """
      leftover text
      2027-01-06T{started}Z started
      2027-01-06T11:49:59Z cache warmed
      2027-01-06T11:50:00Z ERROR worker crashed
        at Pool.take
      2027-01-06T11:51:00Z ERROR worker crashed
      2027-01-06T13:00:00Z WARN clock ahead

      """,
  )
}

test "what has no line before the onset is new, with the most lines first" {
  Clock.ms += each(0, 900)
  write_crash("11:45:00")
  at_first_live(() => {
    expect listed() == [
      "NEW 2 0 - __ ERROR worker crashed",
      "NEW 1 0 - at Pool.take",
      "NEW 1 0 - __ WARN clock ahead",
      "1 0 - leftover text",
      "1 0 ×0 __ started",
      "1 0 ×0 __ cache warmed",
    ]
  })
}

test "requests that have begun to fail since the onset are new, with or without e" {
  var log = ""
  for second in -1800..0 {
    failures = if second >= -300 { 18 } else { 0 }
    log.add("{request(200, second)}\n".repeat(30 - failures))
    log.add("{request(503, second)}\n".repeat(failures))
  }

  Env.arguments = ["--since", "10m", "access.log"]
  Env.vars["TERM"] = "xterm"  // Without one, nothing is drawn in color.
  append("access.log", log)
  is_on = each(true, false)
  if is_on { Stdin.after(0s, "e") }
  at_first_live(() => {
    expect screen().contains(if is_on { "e usual order" } else { "e errors first" })
    expect screen_lines()[0] == "LIVE 54,000 lines in 2 patterns 1 new since 11:50:00"
    expect listed()[0].starts_with("NEW 5,400 18 ×1.0")
      and listed()[1].starts_with("48,600 12 ×0.4")
    expect drawn.colors(frame()) == [:red, :usual]
  })
}

test "the samples page says when a new pattern began, and what an old one is compared with" {
  Env.arguments = ["--since", "10m", "app.log"]
  append("app.log", service_log(-1800, 0))
  Stdin.after(700ms, " ")  // Nothing more is written, so the rates would fall.
  at_first_live(() => {
    press("\r")
    expect screen().contains("against 0.2/s in the 300 s before the onset (×40)")
    expect not screen().contains("first line") and screen().contains("peak 8.0/s")
    for key in ["\r", "j", "\r"] { press(key) }
    expect screen().contains("against 2.0/s in the 300 s before (×1.0)")
    expect screen().contains("Its first line was at 11:53:00")
  })
}

// Logs that reach back, and short ones

fn rotate_outage() {
  append("app.log.1", service_log(-1800, -300))
  append("app.log", service_log(-300, 0))
  io.save("app.log.2.gz", compressed_starts[0])
}

test "a log's rotated files give it its past, in any order" {
  rotate_outage()
  var names: List<Text> = ["app.log", "app.log.1"]
  if each(true, false) { names.reverse() }
  names.insert(each(0..3), "app.log.2.gz")
  Env.arguments = ["--since", "10m"] + names
  at_first_live(() => {
    expect listed() == outage_rows and not screen().contains("reach back")
  })
}

test "without them it's short, and nothing is lifted" {
  rotate_outage()
  Env.arguments = ["--since", "10m", "app.log"]
  at_first_live(() => {
    expect screen_lines()[..2]
      == ["LIVE 9,000 lines in 3 patterns since 11:50:00", "Doesn't reach back: app.log"]
  })
}

// Only the rotated file reaches back.
fn rotate_full_disk() {
  append("app.log.1", "2027-01-06T11:00:00Z started\n")
  append("app.log", "2027-01-06T11:55:00Z disk is full\n")
}

test "a new pattern's page still says when it began, once it's familiar" {
  rotate_full_disk()
  Env.arguments = ["--since", "10m", "app.log", "app.log.1"]
  at_first_live(() => {
    expect listed()[0] == "NEW 1 0 ×0 __ disk is full" and not screen().contains("reach back")
    for key in ["\r", "f"] { press(key) }
    expect screen().contains("1 line, familiar")
    expect screen().contains("Its first line was at 11:55:00")
  })
}

test "names are compared as they're typed" {
  rotate_full_disk()
  Env.arguments = ["--since", "10m", "./app.log", "app.log.1"]
  at_first_live(() => {
    expect screen_lines()[1] == "Doesn't reach back: ./app.log"
    expect listed().map(row => row.starts_with("1 ")) == [true, true]  // No tag is before a count.
  })
}

test "a log that begins a second too late lifts nothing, and gives no first line" {
  write_crash("11:45:01")
  at_first_live(() => {
    expect screen_lines()[..2]
      == ["LIVE 7 lines in 6 patterns since 11:50:00", "Doesn't reach back: a.log"]
    press("\r")
    expect screen().contains("worker crashed") and not screen().contains("first line")
  })
}

test "the line under the header names the logs that don't reach back" {
  Env.arguments = ["--since", "10m", "a.log", "b.log", "c.log"]
  append("a.log", "2027-01-06T11:30:00Z started\n")
  append("b.log", "2027-01-06T11:58:00Z started\n")
  while_running(() => {
    expect screen().lines()[1].trim() == "Doesn't reach back: b.log (and 1 more)"
    expect screen().lines()[2].starts_with("Waiting for c.log")
  })
}

// The times in lines

// Expects a line that begins with `start` to be the only new one and to have this time on its page,
// or else nothing to be new.
fn check_fire(start: Str, shown: Str?, first: Str = "2027-01-06T11:00:00Z") {
  Env.arguments = ["--since", "10m", "a.log"]
  append("a.log", "{first} started\n{start} disk is on fire\n")
  at_first_live(() => {
    expect not screen().contains("reach back")
    expect listed().map(row => row.starts_with("NEW")) == [shown is not none, false]
    press("\r")
    if shown is some(time) {
      expect screen().contains("disk is on fire") and screen().contains("first line was at {time}")
    }
  })
}

test "a line is timed by any of the known forms" {
  start = each(
    "2027-01-06 11:55:00,250",
    "2027/01/06 11:55:00",
    "2027-01-06T12:55:00.5+01:00",
    "2027-01-06T06:55:00-0500",
    "10.0.0.1 - - [06/Jan/2027:13:55:00 +0200]",
    "7:M 06 Jan 2027 11:55:00.123 #",
    "Jan  6 11:55:00",
    "E0106 11:55:00.000123",
    `{"ts":1799236500.25}`,
    `{"time":1799236500250}`,
    "2027-01-06T11:55:00Z expired=2020-01-01T00:00:00Z",
  )
  check_fire(start, "11:55:00")
}

test "and by nothing else" { check_fire(each("2027-02-30 11:55:00", "11:55:00"), none) }

test "a time with no zone is local, and so is the one on the samples page" {
  Env.vars["TZ"] = "EET-2"
  (start, shown) =
    each<(Str, Str?)>(("2027-01-06 13:55:00", "13:55:00"), ("2027-01-06 11:55:00", none))
  check_fire(start, shown)
}

test "just after New Year, December is last year's" {
  Clock.ms = noon_ms - (5 * 24h + 11h + 58m).ms()
  check_fire("Dec 31 23:58:00", "23:58:00", first: "Dec 31 23:00:00")
}
