// What the screen shows, and what each key does. The rules for marks are in marks.tests, and those
// for colors in urgency.tests.
import /test/words { spelled }
import ./follow { Source }
import ./pattern { Line }
import ./scene { wait }
import ./screen { Screen, escape, open }
import ./template { Template }
import ./watch { Watcher }

with Watch = Watcher.new(Clock.monotonic())

const down = "\x1b[B"
const home = "\x1b[H"
const end = "\x1b[F"
const page_up = "\x1b[5~"
const page_down = "\x1b[6~"

// The list

test "the list shows each pattern's count and blanks, with a new one on top" {
  var screen = open(["user ann logged in", "user bob logged in", ""])
  screen.pass(1, ["disk 3 is full"])
  expect screen.rows().first_items(5) == [
    "LIVE 4 lines in 3 patterns 1 new",
    "COUNT /SEC VS PAST LAST MINUTE PATTERN",
    "NEW 1 1.0 - ▇ disk __ is full",
    "2 0 - user __ logged in",
    "1 0 - (empty line)",
  ]
}

test "each pattern has its rate, a comparison with its own past and a graph" {
  var screen = open(["silent"])
  screen.pass(60, ["steady", "steady", "steady", "rising"])
  screen.pass(10, ["steady", "steady", "steady", "rising", "rising", "rising", "rising", "silent"])
  expect screen.rows().first_items(5) == [
    "LIVE 321 lines in 3 patterns 2 bursts",
    "COUNT /SEC VS PAST LAST MINUTE PATTERN",
    "BURST 11 1.0 from 0 ▇▇ silent",
    "BURST 100 4.0 ×4.0 ▂▂▂▂▂▂▂▂▂▂▇▇ rising",
    "210 3.0 ×1.0 ▇▇▇▇▇▇▇▇▇▇▇▇ steady",
  ]
}

test "a long pattern is shown below the list, and Right and Left scroll it in its row" {
  line = "a pattern that is much too long to fit beside all of the numbers"
  var screen = open([line])
  expect screen.shows(line) and screen.is_on("a pattern") and not screen.is_on("numbers")
  screen.press("\x1b[C\x1b[C")
  expect screen.is_on("numbers")
  screen.press("\x1b[D\x1b[D\x1b[D")
  expect screen.is_on("a pattern")
}

test "a narrow screen leaves out the rates" {
  expect open(["tick"], (50, 10)).rows()[1] == "COUNT LAST MINUTE PATTERN"
}

test "a screen of any size can show any line" (columns: u8, rows: u8, line: Text) {
  var screen = open([line], (Int(columns), Int(rows)))
  screen.pass(1, [line])
  screen.press("\r")
}

// The header, and the lines under it

test "the header doesn't say LIVE while a flood outruns the reading" {
  var screen = open(["tick"])
  for _ in 0..4 {
    wait(1s)
    _ = Watch.after_read(Clock.monotonic(), false, [])
  }

  screen.session.advance(1s)
  screen.press("")
  expect screen.shows("BEHIND")
  screen.pass(1)
  expect screen.shows("LIVE")
}

test "after a pause, a pattern that began in it is new, and a steady one is no burst" {
  var screen = open(["steady"])
  screen.pass(100, ["steady"])
  wait(10m)
  arrival = Watch.after_read(Clock.monotonic(), true, [])
  for text in List.filled(600, "steady") + ["began"] { Watch.add_line(Line { text, arrival }) }
  screen.session.advance(1s)
  screen.press("")
  expect screen.rows()[0] == "CATCHING UP 702 lines in 2 patterns 1 new"

  _ = Watch.after_read(Clock.monotonic(), true, [])
  screen.pass(5, ["steady"])
  expect screen.rows()[2..4] == ["NEW 1 0 - began", "706 1.0 ×1.0 ▇▇▇▇▇▇▇▇▇▇▇▇ steady"]
}

test "files that can't be read are named" {
  var screen = open([])
  screen.pass(1, sources: [
    Source { name: "a", problem: "gone" },
    Source { name: "b", problem: "gone" },
  ])
  expect screen.shows("Waiting for a: gone (and 1 more)") and screen.shows("No complete lines yet.")
}

// The cursor

test "the cursor stays on the top row, and anywhere else it follows its pattern" {
  var screen = open(["first", "second"])
  screen.pass(1, ["third"])
  expect screen.is_on("third")
  screen.press(each(down, "jjk"))
  screen.pass(1, ["fourth"])
  expect screen.is_on("first")
}

test "the cursor follows a pattern into a merge" {
  var screen = open(["tick", "user ann bought figs today", "user bob bought nuts today"])
  screen.press("jj")
  screen.pass(1, ["user ann bought rice today", "fresh"])
  expect screen.is_on("user __ bought __ today")
}

// The count in the row that the cursor is on.
fn Screen.chosen_count(self) -> Int? { ui.highlighted_text(@frame).words().first()?.to_int() }

test "End, Home, Page Down and Page Up move the cursor through a long list" {
  lines = List.filled_by(60, at => List.filled(60 - at, spelled(at))).flat_map(same => copy same)
  var screen = open(lines.map(line => line[..]))
  screen.press(end)
  expect screen.chosen_count() == 1
  screen.press(home)
  expect screen.chosen_count() == 60
  screen.press(page_down)
  expect screen.chosen_count() is some(count) and 1 < count < 59
  screen.press(page_up)
  expect screen.chosen_count() == 60
}

// The samples page

test "Enter shows a pattern's latest lines, and stays with it when another is lifted" {
  var screen = open(["user ann logged in"])
  screen.press("\r")
  screen.pass(1, ["user \x1b[1mbob\x1b[0m logged in", "fresh"])
  expect screen.shows("user __ logged in") and not screen.shows("fresh")
  expect screen.shows("app.log user bob logged in") and screen.shows("old.log user ann logged in")

  screen.press(each("\r", escape))
  expect screen.shows("fresh") and screen.is_on("logged in")
}

test "Enter does nothing on an empty list" {
  var screen = open([])
  screen.press("\r")
  screen.pass(1, ["tick"])
  expect screen.shows("PATTERN")
}

test "the page's title says that a pattern is new or in a burst, even if it's familiar" {
  var screen = open(["tick"])
  screen.pass(1, ["fresh"])
  screen.press("\r")
  expect screen.title() == "1 line, new"
  screen.press(escape)
  screen.pass(25)
  screen.pass(1, List.filled(10, "tick"[..]))
  screen.pass(1)
  screen.press("\r")
  expect screen.title() == "11 lines, in a burst"
  screen.press("f")
  expect screen.title() == "11 lines, familiar but in a burst"
}

test "the details give both of the rates that are compared" {
  var screen = open(["tick"])
  screen.pass(30, ["tick"])
  screen.pass(10, ["tick", "tick", "tick", "tick"])
  screen.press("\r")
  expect screen.shows("4.0/s in the last 10 s, against 1.0/s in the 30 s before (×4.0)")
  expect screen.shows("300 s ago peak 4.0/s now")
}

test "a narrow screen's graph gives the peak of the time that it shows" {
  var screen = open(["tick"], (44, 24))
  screen.pass(10, ["tick", "tick", "tick", "tick"])
  screen.pass(250, ["tick"])
  screen.press("\r")
  expect screen.shows("s ago peak 1.0/s now")
}

type Width = Int where 40 <= it <= 80
type Bars = Int where 0 <= it <= 62

test "at any width, the peak is that of the time that the graph shows" (width: Width, age: Bars) {
  var screen = open(["tick"], (width, 24))
  screen.pass(5, ["tick"])
  for _ in 0..2 * age {
    wait(2.5s)
    _ = Watch.after_read(Clock.monotonic(), true, [])
  }

  screen.session.advance(1s)
  screen.press("")
  screen.press("\r")
  axis = screen.rows().first_where(row => row.contains("s ago")) else panic("it has no graph")
  seconds = axis.words().filter_map(word => word.to_int())[0]
  expect axis.contains(if 5 * age < seconds { "peak 1.0/s" } else { "peak 0/s" })
}

// Freezing

test "a frozen list holds still, while the lines and their rates are still counted" {
  var screen = open(["tick"])
  screen.pass(20, ["tick"])
  screen.press(" ")
  before = screen.rows()
  screen.pass(10, ["tick", "tick", "tick", "fresh"])
  expect screen.rows()[0] == "FROZEN 21 lines in 1 pattern +40 lines since"
  expect screen.rows()[1..] == before[1..]

  screen.press(" ")
  expect screen.shows("LIVE 61 lines in 2 patterns") and screen.shows("BURST 51 3.0 ×3.0")
}

test "a frozen view's samples hold still too" {
  var screen = open(["job 1 done"])
  screen.press(" ")
  screen.pass(1, ["job 2 done"])
  screen.press("\r")
  expect screen.shows("job 1 done") and not screen.shows("job 2 done")
}

// Errors first

fn open_levels() -> Screen {
  var lines = List<Str>()
  lines.grow_by(50, "INFO user ann logged in")
  lines.grow_by(40, "job 7 done")
  lines.grow_by(30, "DEBUG cache hit")
  lines.grow_by(20, "WARN retrying call to billing")
  lines.grow_by(5, "ERROR connection to db1 refused")
  lines.grow_by(2, "FATAL pool exhausted")
  open(lines)
}

test "e puts the errors first and then the warnings, until it's pressed again" {
  var screen = open_levels()
  expect screen.counts() == [50, 40, 30, 20, 5, 2] and screen.shows("e errors first")
  screen.press("e")
  for seconds in [0, 60] {
    screen.pass(seconds)
    expect screen.counts() == [5, 2, 20, 50, 40, 30] and screen.shows("e usual order")
    expect screen.rows()[0] == "LIVE 147 lines in 6 patterns"
  }

  screen.press("e")
  expect screen.counts() == [50, 40, 30, 20, 5, 2]
  expect screen.shows("e errors first") and screen.shows("q quit")
}

test "the cursor follows its pattern through e, except on the top row" {
  (keys, text, place) = each(("jjje", "WARN", 2), ("e", "ERROR", 0))
  var screen = open_levels()
  screen.press(keys)
  expect screen.is_on(text) and screen.state.selected == place
}

test "e does nothing on the samples page" {
  var screen = open_levels()
  screen.press(each("", "e"))
  before = screen.rows()
  screen.press("\r")
  page = screen.rows()
  screen.press("e")
  expect screen.rows() == page
  expect not screen.shows("errors first") and not screen.shows("usual order")
  screen.press(escape)
  expect screen.rows() == before
}

test "with errors first, familiar rows stay at the bottom, in the usual order" {
  var screen = open_levels()
  screen.press("ef")
  expect screen.counts() == [2, 20, 50, 40, 30, 5]
  screen.press("jjf")
  expect screen.counts() == [2, 20, 40, 30, 50, 5]
}

test "with errors first, a new error is on top, and no old one hides another new pattern" {
  var screen = open_levels()
  screen.press("e")
  screen.pass(1, ["ERROR disk is full"])
  expect screen.counts() == [1, 5, 2, 20, 50, 40, 30] and screen.rows()[2].starts_with("NEW")
  screen.pass(3, ["fresh"])
  expect screen.counts() == [1, 3, 5, 2, 20, 50, 40, 30]
  screen.pass(60)
  expect screen.counts() == [1, 5, 2, 20, 3, 50, 40, 30]
}

test "e in a frozen view moves nothing until it's resumed" {
  var screen = open_levels()
  screen.press(" e")
  screen.pass(1)
  expect screen.counts() == [50, 40, 30, 20, 5, 2] and screen.shows("e usual order")
  screen.press(" ")
  expect screen.counts() == [5, 2, 20, 50, 40, 30]
}

test "e can be pressed before there are any lines" {
  var screen = open([])
  screen.press("e")
  screen.pass(1, ["ERROR disk is full", "tick", "tick"])
  expect screen.counts() == [1, 2]
}

table Kind | text: Str {
  error    | "ERROR"
  request  | `INFO HTTP/1.1" 503`
  warning  | "WARN error"
  info     | "INFO error"
  plain    | ""
}

type Message { kind: Kind, lines: Lines, is_old: Bool, is_familiar: Bool }
type Lines = Int where 1 <= it <= 20

// The red rows, then the yellow and then the rest, each in the order that they had.
fn by_color(rows: [Row], colors: Map<Int, tui.Color>) -> List<Row> {
  [tui.Color.red, :yellow, :usual].flat_map(color => rows.filter(row => colors[row.id] == color))
}

fn figures(row: Row) -> Text {
  "{row.id} {cells.tag(row.standing)} {row.pattern.count} {cells.rate(row.trend.recent)} {cells.ratio(row.trend)}"
}

test "whatever the rows, e only regroups them, and another e undoes it" (drawn: List<Message>) {
  messages = drawn.first_items(26)
  texts = List.filled_by(messages.size, at => {
    "{Char(u8('a' + at))}x ".repeat(4) + messages[at].kind.text
  })

  var screen = open([], (80, 32))  // It has room for all 26 rows.
  screen.pass(20)
  for at, message in messages {
    id = Watch.lines_read()
    if message.is_old { Watch.add_line(Line { text: texts[at], arrival: :existing }) }
    for _ in 0..message.lines { Watch.add_line(Line { text: texts[at], arrival: :live(20) }) }
    if message.is_familiar { Watch.mark(id, Template.of_line(texts[at]).words) }
  }

  screen.pass(1)
  (before, usual) = (screen.rows(), copy screen.state.board.rows)
  expect usual.size == messages.size
  var colors = Map<Int, tui.Color>()
  if not usual.is_empty() {
    for at, color in screen.colors() { colors[usual[at].id] = color }
  }

  expected = by_color(usual.filter(row => row.standing is not (:usual | :familiar)), colors)
    + by_color(usual.filter(row => row.standing is :usual), colors)
    + usual.filter(row => row.standing is :familiar)

  screen.press("e")
  expect screen.state.board.rows.map(figures) == expected.map(figures)
  expect screen.rows()[0] == before[0]
  screen.press("e")
  expect screen.rows() == before
}

// Any keys, in any order

type Step = key(u8) | write(List<Word>)
type Word = ann | bob | cat | dog

test "whatever is typed or written, the counts on the board add up" (steps: List<Step>) {
  var screen = open([]), written = 0, shown = 0
  for step in steps.first_items(40) {
    match step {
      :key(choice) => {
        events = screen.session.active_events()
        screen.session.send_event(events[choice % events.size])
        screen.press("")
        if screen.session.has_quit() { return }
      }
      :write(words) => {
        before = screen.rows()
        screen.pass(1, [words.first_items(6).map(word => "{word}").join(" ")])
        if screen.state.is_frozen { expect screen.rows()[1..] == before[1..] }
        written += 1
      }
    }

    if not screen.state.is_frozen { shown = written }
    expect screen.state.board.rows.sum(row => row.pattern.count) == shown
    expect Watch.lines_read() == written
    expect shown == 0 or screen.state.selected_row() is not none
  }
}
