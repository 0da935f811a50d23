// The color that each kind of line is drawn in.
import random
import extra/tui
import ./outage { request }
import ./screen { color_of, open }
import ./watch { Watch, Watcher }

with Watch = Watcher.new(Clock.monotonic())

// The first level

test "a pattern has the color of the first level that it names" {
  (line, color) = each(
    ("EMERG disk is gone", tui.Color.red),
    ("WARN disk had an error", tui.Color.yellow),
    ("INFO disk had no error", tui.Color.usual),
  )
  expect color_of(line) == color
}

test "MongoDB's fatal lines and Redis's warnings have their own patterns and colors" {
  date = `{"t":{"$date":"2027-01-06T06:00:01.000+00:00"},`
  about = `"c":"STORAGE",  "id":22435,   "ctx":"conn7",`
  screen = open([
    date + `"s":"I",  ` + about + `"msg":"Checkpoint finished"}`,
    date + `"s":"F",  ` + about + `"msg":"Data corruption detected"}`,
    "7:M 06 Jan 2027 06:00:01.123 * Background saving terminated with success",
    "7:M 06 Jan 2027 06:00:02.123 # Background saving terminated by signal 9",
  ])
  expect screen.shows("4 lines in 4 patterns")
  expect screen.colors() == [:usual, :red, :usual, :yellow]
}

test "part of a word with an accent is no level" {
  (info, error) = ("INFO cache hit", "[tracé] ERROR export impossible")
  var screen = open([info, info, info, error, error, "user Errázuriz logged in"])
  screen.press("e")
  expect screen.counts() == [2, 3, 1] and screen.colors() == [:red, :usual, :usual]
}

test "a level is found beside anything but a letter, with or without an accent" {
  (color, line) = each(
    (tui.Color.usual, "fichier écrit"),
    (tui.Color.usual, "fichier e\u{301}crit"),
    (tui.Color.usual, "le client a été alerté par courriel"),
    (tui.Color.red, "GET /blog/infância ERROR database timeout now"),
    (tui.Color.red, "café-info ERROR disk full"),
    (tui.Color.red, "ERROR: café fermé"),
    (tui.Color.red, "数据库ERROR连接失败"),
    (tui.Color.red, "«error» disk full"),
    (tui.Color.red, "app│error│disk full"),
  )
  expect color_of(line) == color
}

// A JSON line's own level

test "a JSON line has the color of its own level, and any other that of its first" {
  (color, line) = each(
    (tui.Color.red, `{"component":"trace","level":"error","msg":"export failed"}`),
    (tui.Color.usual, `{"error":null,"level":"info","msg":"all well"}`),
    (tui.Color.yellow, `{"error": "timeout", "level" : "WARN", "msg": "retrying"}`),
    (tui.Color.red, `{"config":{"level":"debug"},"level":"fatal","msg":"cannot start"}`),
    (tui.Color.red, `{"msg":"sent {\"level\":\"info\"}","level":"error"}`),
    (tui.Color.red, `{"severity":"ERROR","config":{"level":"debug"}}`),
    (tui.Color.red, `{"levelname":"ERROR","level":40}`),
    (tui.Color.red, `{"level":"info","msg":"\"GET /a HTTP/1.1\" 503 12"}`),
    (tui.Color.red, `ERROR bad setting {"level":"debug"}`),
  )
  expect color_of(line) == color
}

test "a level's number counts at any depth, and only an object's own name comes before the first" {
  (color, line) = each(
    (tui.Color.red, `{"req":{"level":50},"msg":"x"}`),
    (tui.Color.usual, `{"req":{"level":50},"level":"info"}`),
    (tui.Color.red, `app: {"level":50,"msg":"x"}`),
    (tui.Color.usual, `app: {"kind":"trace","level":"error"}`),
    (tui.Color.yellow, `{"t":{"$date":"2027-01-06T06:00:01Z"},"s":"E","level":"warn"}`),
  )
  expect color_of(line) == color
}

test "JSON lines that name the same levels stay apart if their own differ in color" {
  info = `{"error":null,"level":"info","msg":"the nightly export has ended"}`
  error = `{"level":"error","info":null,"msg":"the nightly export has ended"}`
  var screen = open([info, info, info, error, error])
  expect screen.counts() == [3, 2] and screen.colors() == [:usual, :red]
  screen.press("e")
  expect screen.counts() == [2, 3] and screen.colors() == [:red, :usual]
}

test own_level {
  `{"a":1,"level"  :  "eRRoR"}`           => :error
  `{"level":"warn","level":"error"}`      => :warning
  `{"level":"\u001b[31merror\u001b[39m"}` => :error
  "\x1b[1m\{\x1b[34m\"level\"\x1b[0m:\x1b[32m\"error\"" => :error
  `{"level":"loud","level":"error"}`      => none
  `{"level":50,"level":"error"}`          => none
  `{"level":"error "}`                    => none
  `{"level":"error\" x"}`                 => none
  `{"level":["error"]}`                   => none
  `{"level":error}`                       => none
  `{"level":"error`                       => none
  `{"Level":"error"}`                     => none
  `{"a":1} {"level":"error"}`             => none
  `{"a":"\`                               => none
  ` {"level":"error"}`                    => none
  `[{"level":"error"}]`                   => none
}

// Failed requests

test "a failed request is red" {
  line = each(
    `"GET /a HTTP/2.0" 599`,
    `"GET /a HTTP/2" 500 12`,
    `INFO: 10.0.0.1:4711 - "GET /a HTTP/1.1" 502 Bad Gateway`,
    `{"log":"\"GET /a HTTP/1.1\" 503 12\n","stream":"stdout"}`,
  )
  expect color_of(line) == :red
}

test "any other request has the usual color" {
  line = each(
    `"GET /a HTTP/1.1" 200 503`,
    `"GET /a HTTP/1.1" 499 12`,
    `"GET /a HTTP/1.1" 600 12`,
    `"GET /a HTTP/1.1" 5030 12`,
    "GET /a status 503",
  )
  expect color_of(line) == :usual
}

test "an access log's failed requests are a pattern of their own" (seed: u8) {
  var lines = [(200, 100), (404, 10), (500, 3), (503, 4)].flat_map(
    ((status, count)) => List.filled(count, request(status))
  )
  var rng = random.new(seed)
  rng.shuffle(edit lines)
  var screen = open(lines.map(line => line[..]))
  expect screen.rows()[0] == "LIVE 117 lines in 2 patterns"
  expect screen.counts() == [110, 7] and screen.colors() == [:usual, :red]
  screen.press("e")
  expect screen.counts() == [7, 110] and screen.colors() == [:red, :usual]
}
