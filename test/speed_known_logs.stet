// Times the built program, PROGRAM, on logs whose lines share many words but hardly ever fold.
// The limits are for a development build, which takes about twice as long as a release.
import exec
import io
import ./common { read_within }

// The logs whose patterns are known come from Python's random numbers.
fn printed_by(python: Str) -> Text {
  io.save("print.py", python)
  exec.output("python3 print.py", timeout: 60s, max_output_bytes: 32 << 20)
}

const prompts = """
  import itertools, random, string
  random.seed(1)
  words = ["".join(random.choices(string.ascii_lowercase, k=6)) for _ in range(20000)]
  zipf = list(itertools.accumulate(1 / n for n in range(1, 20001)))
  for _ in range(20000):
      print("INFO prompt:", *random.choices(words, cum_weights=zipf, k=150))
  """

const shuffled_json = """
  import json, random
  random.seed(1)
  keys = "time host pid bytes duration user_id request_id peer region version retries".split()
  keys += "tenant session port thread zone queue shard".split()
  for _ in range(20000):
      pairs = [("level", "info"), ("msg", "request completed")]
      pairs += [(k, random.randrange(1000)) for k in keys]
      random.shuffle(pairs)
      print(json.dumps(dict(pairs)))
  """

fn main() {
  read_within(45s, printed_by(shuffled_json), "20,000 lines in 9,504 patterns")
  read_within(20s, printed_by(prompts), "20,000 lines in 20,000 patterns")
}
