// Types into the built program, PROGRAM, on a terminal of its own, and checks what it draws.
//
// This covers what the fakes can't show: real files, real rotation and size. Whole screens are
// tested with a ui.Session.
import exec
import io
import settings
import extra/tui
import ./common { free_text, on_terminal, quit, wait_for }
import ./words { spelled }

fn follow_floods() {
  program = settings.program("PROGRAM") else panic("PROGRAM isn't set")
  io.append_lines("app.log", "user ann logged in\n")
  io.save("old.gz", concat([[0x1f, 0x8b], "packed\n".repeat(1_600_000)]))
  :started(child) =
    exec.start("{program} app.log old.gz", on_terminal()) else panic("it didn't start")
  terminal = Exec.stream(child, :input) else panic("it has no terminal")
  var screen = tui.Pane.new(80, 24, 0)
  wait_for(terminal, edit screen, "1 line")
  wait_for(terminal, edit screen, "old.gz: it's compressed")
  io.append_lines("app.log", "user bob logged in\n")
  wait_for(terminal, edit screen, "user __ logged in")

  // While it's frozen: a flood, a 20 MB line, and a rotation that cuts a line short.
  terminal.add(" ".bytes)
  wait_for(terminal, edit screen, "FROZEN")
  log = io.open_to_write("app.log")
  log.add("12:00:01 INFO GET /users/17 took 3ms\n12:00:02 WARN cache is cold\n".repeat(150_000))
  log.add("x".repeat(20_000_000) + "\nhalf a li")
  io.rename("app.log", "app.log.1")
  io.append_lines("app.log", "user cat logged in\n")
  wait_for(terminal, edit screen, "2 lines in 1 pattern  +300,002 lines since")

  // The file is emptied, and then filled with lines that have nothing in common.
  replacement = io.open_to_write("app.log")
  replacement.resize(0)
  replacement.add(List.filled_by(20_000, number => "{spelled(number)}\n").join(""))
  terminal.add(" ".bytes)
  wait_for(terminal, edit screen, "320,004 lines in 20,004 patterns")

  // Nearly each of these is a pattern of its own, and shares some words with most of the others.
  started = Clock.monotonic()
  replacement.add(free_text(50_000, 5, 24, 20_000))
  wait_for(terminal, edit screen, "370,004 lines")
  if Clock.monotonic() - started > 40s { panic("free text took {Clock.monotonic() - started}") }

  // A single failed request is below all that's newer, until e is pressed.
  replacement.add("\"GET /orders HTTP/1.1\" 503 12\n")
  replacement.add(List.filled_by(100, number => "late{spelled(number)}\n").join(""))
  wait_for(terminal, edit screen, "370,105 lines")
  if screen.frame(0).text().contains("GET /orders") { panic("it was in sight before e") }
  terminal.add("e".bytes)
  wait_for(terminal, edit screen, "GET /orders")
  quit(child, terminal)
}

// The onset is as far back as it can be, in a rotated log of 450,000 lines.
fn look_back_a_day() {
  program = Env.get("PROGRAM") else panic("PROGRAM isn't set")
  now = Clock.now()
  var older = "", newer = ""
  for ago in reverse 0..90_000 {
    edit log = if ago >= 40_000 { older } else { newer }
    time = now - ago * 1s
    log.add("{time} INFO user ann logged in\n".repeat(5))
    if ago < 3600 { log.add("{time} ERROR connection refused\n") }
  }

  io.save("day.log.1", older)
  io.save("day.log", newer)

  // The command from `settings.program` can't be given an option.
  command = exec.any_program(program, ["--since", "24h", "day.log", "day.log.1"])
  :started(child) = exec.start(command, on_terminal()) else panic("it didn't start")
  terminal = Exec.stream(child, :input) else panic("it has no terminal")
  var screen = tui.Pane.new(80, 24, 0)
  wait_for(terminal, edit screen, "LIVE  453,600 lines in 2 patterns  1 new  since ")
  wait_for(terminal, edit screen, "NEW     3,600")
  quit(child, terminal)
}

fn main() {
  follow_floods()
  look_back_a_day()
}
