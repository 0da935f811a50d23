// What the scripts share.
import exec
import io
import net
import random
import settings
import tasks
import extra/tui
import ./words { spelled }

pub fn on_terminal() -> exec.Start {
  exec.Start {
    input: :terminal,
    output: :terminal,
    rows: 24,
    columns: 80,
    input_permit: exec.any_input(),
  }
}

// Plays the program's output on `screen`, which is a terminal emulator, until that shows `text`.
pub fn wait_for(terminal: net.Conn, edit screen: tui.Pane, text: Str) {
  while not screen.frame(0).text().contains(text) {
    output = tasks.limit_waits(60s, () => terminal.next()) catch _ { none }
    _ = screen.push(output else panic("it didn't show {text}, but {screen.frame(0).text()}"))
  }
}

pub fn quit(child: exec.Child, terminal: net.Conn) {
  terminal.add("q".bytes)

  // Read to the end, since it can't end while the terminal's buffer is full.
  while tasks.limit_waits(60s, () => terminal.next()) is not none {}
  if not exec.wait_for_end(child) is :exited(0) { panic("it didn't end cleanly") }
}

// Panics unless the program's header says `header` within `limit`.
pub fn read_within(limit: Duration, log: Str, header: Str) {
  program = settings.program("PROGRAM") else panic("PROGRAM isn't set")
  io.save("app.log", log)
  :started(child) = exec.start("{program} app.log", on_terminal()) else panic("it didn't start")
  terminal = Exec.stream(child, :input) else panic("it has no terminal")
  var screen = tui.Pane.new(80, 24, 0)
  tasks.limit_waits(limit, () => wait_for(terminal, edit screen, header))
  quit(child, terminal)
}

// Lines of `fewest` to `most` words, drawn from `vocabulary` about as unevenly as a language's are.
pub fn free_text(line_count: Size, fewest: Size, most: Size, vocabulary: Size) -> Text {
  var rng = random.new(1), text = ""
  for _ in 0..line_count {
    text.add("INFO message:")
    for _ in 0..fewest + rng.below(most - fewest + 1) {
      text.add(" {spelled(F64(vocabulary).pow(rng.float()).to_int_clamped(1, vocabulary))}")
    }

    text.add("\n")
  }

  text
}
