// These tests run the real main on a fake terminal. Time is simulated, so waiting takes no time.
import clock { FakeClock }
import sockets { FakeSignals }
import system { FakeDisk, FakeEnv, FakeLog, FakeStdin, FakeStdout }
import unix { FakeTerminal }
import extra/tui

const noon_ms = 1_799_236_800_000  // 12:00:00 UTC on 6 January 2027

with Clock = FakeClock { ms: noon_ms },
  Env = FakeEnv { vars: Map(), arguments: ["a.log", "b.log"] },
  Fs, Disk, FileInfo, FileControl = FakeDisk.new(),
  Log = FakeLog.new(),
  Signals = FakeSignals.new(),
  Stdin = FakeStdin { input: [], stays_open: true },
  Stdout, Console = FakeStdout.new(),
  Terminal = FakeTerminal.new()

fn append(path: Path, text: Str) { io.open_to_write(path).add(text) }

fn wait(time: Duration) { _ = tasks.sleep(time) }

fn screen() -> Text {
  var pane = tui.Pane.new(80, 24, 0)
  _ = pane.push(Stdout.out)
  pane.frame(0).text()
}

// Runs the program, and lets `scene` act beside it.
fn while_running(scene: fn()) {
  run_as_written()
  tasks.cancel_when(
    () => {
      wait(1s)
      scene()
    },
    () => { _ = main() },
  )
}

test "lines are counted as they're written, and a missing file is named" {
  append("a.log", "started\n")
  while_running(() => {
    expect screen().contains("1 line") and screen().contains("b.log: no such file")
    append("b.log", "ready\nhalf a li")
    wait(1s)
    expect screen().contains("2 lines") and not screen().contains("no such file")
  })
}

test "lines are counted through a rotation while the view is frozen" {
  append("a.log", "job 1 done\n")
  while_running(() => {
    Stdin.after(0s, " ")
    wait(1s)
    append("a.log", "job 2 done\nhalf a li")
    io.rename("a.log", "a.log.1")
    append("a.log", "job 3 done\n")
    append("b.log", "disk is full\n")
    wait(1s)
    expect screen().contains("1 line in 1 pattern  +3 lines since")
    expect not screen().contains("disk is full")

    Stdin.after(0s, " ")
    wait(1s)
    expect screen().contains("4 lines in 2 patterns") and screen().contains("disk is full")
  })
}

test "--tail 0 counts only what's written from now on" {
  Env.arguments = ["--tail", "0", "a.log"]
  append("a.log", "old\n")
  while_running(() => {
    append("a.log", "fresh\n")
    wait(1s)
    expect screen().contains("1 line in 1 pattern  1 new")
  })
}

test "--tail 1 counts the lines in the last million bytes" {
  Env.arguments = ["--tail", "1", "a.log"]
  append("a.log", "{"-".repeat(99_999)}\n".repeat(12))
  while_running(() => { expect screen().contains("10 lines in 1 pattern") })
}

test "q quits, and the terminal is put back" {
  run_as_written()  // If the q were lost, the program would rightly keep running.
  Stdin.after(2s, "q")
  expect main() == 0 and Terminal.mode is :normal
}

test "Ctrl-C isn't a success" {
  run_as_written()
  Stdin.after(1s, "\x03")
  expect main() == 130
}

test "the terminal is put back after SIGTERM" {
  run_as_written()  // If the signal were lost, the program would rightly keep running.
  Signals.after(1s, :term)
  _ = main()
  expect Terminal.mode is :normal and Signals.exit_signal == :term
}

test "it says so if there's no terminal" {
  Terminal.attached = false
  expect main() == 1 and Log.lines.any(line => line.contains("can't use the terminal"))
}

test "it needs a file" {
  Env.arguments = []
  expect main() == 2
}

const compressed_starts: List<List<u8>> = [
  [0x1f, 0x8b, 8, 0],
  [0x28, 0xb5, 0x2f, 0xfd],
  [0xfd, 0x37, 0x7a, 0x58, 0x5a, 0],
  copy "BZh91AY&SY".bytes,
]

test "compressed files are reported, and none of them is counted" {
  Env.arguments = ["a.log", "old0", "old1", "old2", "old3"]
  if each(true, false) { Env.arguments = ["--tail", "1"] + Env.arguments }
  append("a.log", "INFO request 1 served\n".repeat(3))
  for at, start in compressed_starts {
    io.save("old{at}", concat([
      start,
      "{"-".repeat(9999)}\n".repeat(if at == 0 { 110 } else { 1 }),
    ]))
  }

  while_running(() => {
    expect screen().contains("LIVE  3 lines in 1 pattern")
    expect screen().contains("Waiting for old0: it's compressed (and 3 more)")
  })
}

test "a file is judged by what it holds now, and not by its name" {
  Env.arguments = ["notes.gz", "b.log"]
  append("notes.gz", "BZh is how bzip begins\n")
  append("b.log", "")
  while_running(() => {
    io.open_to_write("b.log").add(concat([compressed_starts[0], "packed\nbytes\n"]))
    wait(1s)
    expect screen().contains("1 line in") and screen().contains("b.log: it's compressed")

    io.save("b.log", "one\ntwo\n")
    wait(1s)
    expect screen().contains("3 lines in") and not screen().contains("compressed")
  })
}

test "the header gives the onset in local time" {
  (when, rule, shown) = each(
    ("10m", "UTC", "11:50:00"),
    ("24h", "UTC", "12:00:00"),
    ("0s", "UTC", "12:00:00"),
    ("13:00", "UTC", "13:00:00"),
    ("10m", "EET-2", "13:50:00"),
  )
  Env.arguments = ["--since", when, "a.log"]
  Env.vars["TZ"] = rule
  while_running(() => {
    expect screen().contains("LIVE  0 lines in 0 patterns  since {shown}")
  })
}

test "a bad --since is refused before the screen is taken" {
  run_as_written()
  Env.arguments = ["--since", each("10", "-5m", "1.5h", "25h", "24:00"), "a.log"]
  expect main() == 2 and Log.lines[0].contains("--since") and Stdout.out.is_empty()
}

test "a time zone that the machine doesn't have only matters to --since" {
  Env.vars["TZ"] = "Nowhere/Atlantis"
  while_running(() => {
    expect screen().contains("LIVE") and not screen().contains("since")
  })

  Env.arguments = ["--since", "10m", "a.log"]
  expect main() == 2 and Log.lines[0].contains("--since needs the local time zone")
}

test "the line under the header names the logs that don't reach back" {
  Env.arguments = ["--since", "10m", "a.log", "b.log", "c.log"]
  append("a.log", "2027-01-06T11:30:00Z started\n")
  append("b.log", "2027-01-06T11:58:00Z started\n")
  while_running(() => {
    expect screen().lines()[1].trim() == "Doesn't reach back: b.log (and 1 more)"
    expect screen().lines()[2].starts_with("Waiting for c.log")
  })
}
