// logrates [--tail MB] [--since WHEN] FILE...
//
// Follows log files, and shows their lines as patterns until the user quits.
import cli
import io
import screen_io { ScreenIo }
import system
import tasks
import terminal
import zone
import extra/term_ui as ui
import ./app { App }
import ./lookback { Lookback }
import ./onset { Onset, When }
import ./tally
import ./view
import ./watch { Watch, Watcher }

// Follows log files, folds similar lines into patterns and lifts new or busy ones to the top.
data Options {
  files: Files,
  tail: u32?,    // start this many megabytes from each file's end, and not at its beginning
  since: When?,  // lift what has changed since then, such as 10m, 2h or 11:50
}

type Files = List<cli.File> where it.size > 0

Options is cli.Cli {
  files as "FILE", tail as "--tail MB", since as "--since WHEN"
}

// Only the task that reads can add a line or move the clock, and it does so in one place.
claim never uses Watch.add_line except [watch.count_round]
claim never uses tally.Tally.start except [watch.count_round]
claim never uses tally.Tally.count_in except [watch.count_round]
claim never uses Watch.after_read except [watch.count_round]

// How long the program has to finish after a signal such as SIGTERM.
const time_to_stop = 5s

fn run_view() -> ui.Ending {
  var state = App.new()

  // With the mouse off, the terminal lets the user select and copy a line.
  options = ui.Options { uses_mouse: false }
  ui.run(edit state, options, (edit draft, edit provider) => with ui.View = edit provider {
    view.show(edit draft)
  })
}

// Takes over the terminal, reads the files while the view runs, and then puts the terminal back.
fn run(options: Options, onset: Onset?) -> ui.Ending {
  paths = options.files.map(file => file.path())
  tail_bytes = options.tail.map(megabytes => Size(Int(megabytes) * 1_000_000))
  lookback = onset.map(since => Lookback.new(since, paths.map(path => path.display())))
  (ending, received) = terminal.full_screen(time_to_stop, screen => {
    with ScreenIo = screen.io(), Watch = Watcher.new(Clock.monotonic(), lookback) {
      tasks.cancel_when(run_view, () => watch.keep_reading(paths, tail_bytes))
    }
  })

  // If a signal stopped the program, it exits by that signal once main has returned.
  if received is some(signal) { Signals.exit_with_signal(signal) }
  ending
}

fn onset_at(when: When) -> Onset {
  local = zone.local(system.time_zone()) catch e {
    fail cli.invalid("logrates", "--since needs the local time zone: {e}")
  }

  Onset.new(when, Clock.now(), local)
}

fn main() -> u8 {
  options = cli.read<Options>("logrates") catch e { return cli.report(e) }
  onset = options.since.map(when => onset_at(when)) catch e { return cli.report(e) }
  ending = run(options, onset) catch e {
    return io.report(1, "logrates: can't use the terminal: {e}")
  }

  match ending {
    :quit => 0
    :interrupted => 130  // as a shell reports Ctrl-C
  }
}
