// A Screen runs the view with no terminal, and stands in for the task that reads. A test that uses
// one has to provide a Watch.
import extra/term_ui as ui
import extra/tui { Color, Frame }
import ./app { App }
import ./cells
import ./drawn
import ./follow { Source }
import ./pattern { Line }
import ./scene { wait }
import ./view
import ./watch { Watch }

pub const escape = "\x1b"

pub data Screen { state: App, session: ui.Session, frame: Frame }

// Starts on files that hold these lines.
pub fn open(existing: [Str], size: (Int, Int) = (80, 24)) -> Screen {
  arrival = Watch.after_read(Clock.monotonic(), true, [])
  for text in existing { Watch.add_line(Line { text, source: "old.log", arrival }) }
  var screen = Screen { state: App.new(), session: ui.Session.new(size), frame: Frame.new(size) }
  screen.press("")
  screen
}

pub fn Screen.press(edit self, keys: Str) {
  @session.send_keys(keys)
  @frame =
    @session.render((edit provider) => with ui.View = edit provider { view.show(edit @state) })
}

// Lets time pass, with these lines written in each second.
pub fn Screen.pass(edit self, seconds: Int, lines: [Str] = [], sources: List<Source> = []) {
  for _ in 0..seconds {
    arrival = Watch.after_read(Clock.monotonic(), true, sources)
    for text in lines { Watch.add_line(Line { text, source: "app.log", arrival }) }
    wait(1s)
    _ = Watch.after_read(Clock.monotonic(), true, sources)
    @session.advance(1s)
    @press("")
  }
}

// The screen's rows that aren't blank, with single spaces.
pub fn Screen.rows(self) -> List<Text> { drawn.lines(@frame).filter(row => not row.is_empty()) }

pub fn Screen.shows(self, text: Str) -> Bool { @rows().any(row => row.contains(text)) }

// The samples page's title, which is in its top border.
pub fn Screen.title(self) -> Text {
  border = @rows().first_where(row => row.contains("─")) else panic("there's no page")
  border.chars.filter(char => Int(char) < 0x80).map(char => "{char}").join("").trim()
}

pub fn Screen.is_on(self, text: Str) -> Bool { ui.highlighted_text(@frame).contains(text) }

// The list's COUNT column, from the top.
pub fn Screen.counts(self) -> List<Int> {
  drawn.listed(@frame).map(row => row.words().filter_map(word => word.to_int())[0])
}

pub fn Screen.colors(self) -> List<Color> { drawn.colors(@frame) }

// Each row's tag and count, from the top.
pub fn Screen.tags(self) -> List<(Text, Int)> {
  @state.board.rows.map(row => (copy cells.tag(row.standing), Int(row.pattern.count)))
}

// The color of a line that's alone in a file. It's in the list, and again below it.
pub fn color_of(line: Str) -> Color {
  screen = open([line])
  below = drawn.color_below_list(screen.frame)
  expect screen.colors() == [below]
  below
}
