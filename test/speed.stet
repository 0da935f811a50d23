// Times the built program, PROGRAM, on logs whose lines share many words but hardly ever fold.
import exec
import io
import settings
import tasks
import extra/tui
import ./common { free_text, on_terminal, quit, wait_for }

// Panics unless the program's header says `header` within `limit`.
fn read_within(limit: Duration, log: Str, header: Str) {
  program = settings.program("PROGRAM") else panic("PROGRAM isn't set")
  io.save("app.log", log)
  :started(child) = exec.start("{program} app.log", on_terminal()) else panic("it didn't start")
  terminal = Exec.stream(child, :input) else panic("it has no terminal")
  var screen = tui.Pane.new(80, 24, 0)
  tasks.limit_waits(limit, () => wait_for(terminal, edit screen, header))
  quit(child, terminal)
}

// The logs whose patterns are known come from Python's random numbers.
fn printed_by(python: Str) -> Text {
  io.save("print.py", python)
  exec.output("python3 print.py", timeout: 60s, max_output_bytes: 32 << 20)
}

const prompts = """
  import itertools, random, string
  random.seed(1)
  words = ["".join(random.choices(string.ascii_lowercase, k=6)) for _ in range(20000)]
  zipf = list(itertools.accumulate(1 / n for n in range(1, 20001)))
  for _ in range(20000):
      print("INFO prompt:", *random.choices(words, cum_weights=zipf, k=150))
  """

const shuffled_json = """
  import json, random
  random.seed(1)
  keys = "time host pid bytes duration user_id request_id peer region version retries tenant".split()
  keys += "session port thread zone queue shard".split()
  for _ in range(20000):
      pairs = [("level", "info"), ("msg", "request completed")]
      pairs += [(k, random.randrange(1000)) for k in keys]
      random.shuffle(pairs)
      print(json.dumps(dict(pairs)))
  """

fn main() {
  read_within(20s, printed_by(shuffled_json), "20,000 lines in 9,504 patterns")
  read_within(20s, printed_by(prompts), "20,000 lines in 20,000 patterns")

  // Free text is read in seconds, however long its lines are and however many words it draws on.
  for (fewest, most) in [(40, 60), (5, 300), (190, 200)] {
    for vocabulary in [2000, 200_000] {
      read_within(15s, free_text(10_000, fewest, most, vocabulary), "10,000 lines")
    }

    // With so few words, any two lines have most of them in common, and only their order differs.
    read_within(15s, free_text(3000, fewest, most, 50), "3,000 lines")
  }
}
