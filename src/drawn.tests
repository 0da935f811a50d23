// Reads back what's drawn, whether by a ui.Session or by the whole program on a fake terminal.
import extra/tui { Color, Frame, Run }

// The screen's lines, with single spaces.
pub fn lines(frame: Frame) -> List<Text> {
  frame.text().lines().map(line => line.words().list().join(" "))
}

// The rows of the list, with single spaces.
pub fn listed(frame: Frame) -> List<Text> {
  all = lines(frame)
  list_rows(frame).map(row => copy all[row])
}

// The color of each listed pattern's words, from the top.
pub fn colors(frame: Frame) -> List<Color> {
  column = frame.text().lines()[titles_row(frame)].cut_text("PATTERN").0.size
  runs = frame.runs()
  list_rows(frame).map(row => color_from(column, runs[row]))
}

// The color of the pattern that's shown again below the list.
pub fn color_below_list(frame: Frame) -> Color { color_from(0, frame.runs()[rule_row(frame) + 1]) }

// The one color of all the text from this column on, apart from blanks.
fn color_from(column: Int, runs: [Run]) -> Color {
  var end = 0, found = List<Color>()
  for run in runs {
    end += run.text.char_count()
    is_word = end > column and not run.text.is_blank() and run.text != "__"
    if is_word { found.push_unique(run.style.color) }
  }

  [color] = found else panic("the row's words have {found.size} colors")
  color
}

fn list_rows(frame: Frame) -> List<Int> {
  all = lines(frame)
  var rows = List<Int>()
  for row in titles_row(frame) + 1..rule_row(frame) {
    if not all[row].is_empty() { rows.push(row) }
  }

  rows
}

fn titles_row(frame: Frame) -> Int { row_that_begins("COUNT", frame) }

fn rule_row(frame: Frame) -> Int { row_that_begins("─", frame) }

fn row_that_begins(start: Str, frame: Frame) -> Int {
  lines(frame).find_where(line => line.starts_with(start)) else panic("there's no list")
}
