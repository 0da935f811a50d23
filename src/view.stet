// What the screen shows, and what each key does.
import extra/term_ui as ui
import extra/tui { Run, Style }
import ./app { App }
import ./cells
import ./details
import ./ranking { Row }
import ./watch { Watch }

const refresh_interval = 500ms

// A narrower screen leaves out the rates, to make room for the patterns.
const wide_screen = 70

const sideways_step = 16

// A row's graph covers the last minute.
const graph_columns = 12
const graph_column_seconds = 5

table Column | title: Str    | width: ui.Length      | align: ui.Align {
  standing   | ""            | :fixed(5)             | :left
  count      | "COUNT"       | :fit                  | :right
  rate       | "/SEC"        | :fit                  | :right
  ratio      | "VS PAST"     | :fit                  | :right
  graph      | "LAST MINUTE" | :fixed(graph_columns) | :left
  pattern    | "PATTERN"     | :fill                 | :left
}

// This runs again after every key or timer, so it only changes the state inside a handler.
pub fn show(edit state: App) {
  // Until it's resumed, no key or timer changes a frozen board, apart from a familiar mark.
  claim if old state.is_frozen and state.is_frozen {
    state.board.differs_only_in_marks(old state.board)
  }

  if ui.every("refresh", refresh_interval) { state.refresh() }
  header(state)
  short_logs(state.board.short_logs)
  file_problems()
  if state.shows_details and state.selected_row() is some(row) {
    details.show(row, state.board.onset)
    if ui.is_pressed(:escape, help: "back") or ui.is_pressed(:enter) { state.shows_details = false }
  } else {
    ui.with_size((room, _) => pattern_list(edit state, room))
    help = if state.order is :usual { "errors first" } else { "usual order" }
    if ui.is_pressed(:char('e'), help: help) { state.toggle_order() }
  }

  if state.selected_row()?.pattern.is_familiar is some(is_familiar)
      and ui.is_pressed(:char('f'), help: if is_familiar { "unmark" } else { "mark familiar" }) {
    state.toggle_familiar()
  }

  if ui.is_pressed(:char(' '), help: if state.is_frozen { "resume" } else { "freeze" }) {
    state.toggle_freeze()
  }

  if ui.is_pressed(:char('q'), help: "quit") { ui.quit() }
  ui.key_help()
}

fn header(state: App) {
  board = state.board
  status = match board.phase {
    _ if state.is_frozen => cells.badge("FROZEN", :yellow)
    :starting | :resuming => cells.badge("CATCHING UP", :blue)
    :live if board.is_behind => cells.badge("BEHIND", :red)
    :live => cells.badge("LIVE", :green)
  }

  var runs: List<Run> = [
    status,
    Run {
      text: " {cells.counted(board.lines_read, "line")} in {cells.counted(board.rows.size, "pattern")}",
    },
  ]
  bursts = board.rows.count(row => row.standing is :burst | :familiar_burst)
  if bursts > 0 {
    runs.push(Run { text: "  {cells.counted(bursts, "burst")}", style: cells.style(:burst) })
  }

  new = board.rows.count(row => row.standing is :new)
  if new > 0 {
    runs.push(Run { text: "  {new} new", style: cells.style(:new) })
  }

  if board.onset is some(onset) {
    runs.push(Run { text: "  since {onset.clock_text(onset.moment)}" })
  }

  if state.is_frozen {
    since = cells.counted(Watch.lines_read() - board.lines_read, "line")
    runs.push(Run { text: "  +{since} since", style: Style { color: :yellow } })
  }

  ui.styled_text(runs, wraps: false)
}

fn short_logs(names: [Text]) {
  ui.label("Doesn't reach back: {first_of(names) else return}", style: Style { color: :yellow })
}

fn file_problems() {
  problems = Watch.sources().filter_map(source => "{source.name}: {try source.problem}")
  ui.label("Waiting for {first_of(problems) else return}", style: Style { color: :red })
}

fn first_of(all: [Text]) -> Text? {
  more = if all.size > 1 { " (and {all.size - 1} more)" } else { "" }
  "{try all.first()}{more}"
}

fn pattern_list(edit state: App, room: Size) {
  board = state.board
  if board.rows.is_empty() {
    ui.label("No complete lines yet.", style: Style { dim: true })
    return ui.spacer()
  }

  shown = Column.all.filter(column => room >= wide_screen or column is not (:rate | :ratio))
  columns =
    shown.map(each => ui.TableColumn { title: each.title, width: each.width, align: each.align })

  state.selected = ui.table_list(
    "patterns",
    columns,
    board.rows.size,
    state.selected,
    (at, column) => { cell(board.rows[at], shown[column], state) },
  )

  // The list often has room for only the start of a pattern.
  ui.separator()
  runs = cells.pattern_runs(board.rows[state.selected])
  ui.column(height: :fixed(2), () => ui.styled_text(runs))

  if ui.is_pressed(:right) { state.first_column += sideways_step }
  if ui.is_pressed(:left) {
    state.first_column = max(state.first_column - sideways_step, 0)
  }

  if ui.is_pressed(:enter, help: "samples") { state.shows_details = true }
  if ui.is_pressed(:char('j')) {
    state.selected = min(state.selected + 1, board.rows.size - 1)
  }

  if ui.is_pressed(:char('k')) { state.selected = max(state.selected - 1, 0) }
}

fn cell(row: Row, column: Column, state: App) {
  style = cells.style(row.standing)
  match column {
    :standing => ui.label(cells.tag(row.standing), style: style)
    :count => ui.label(row.pattern.count.with_commas(), align: :right)
    :rate => ui.label(cells.rate(row.trend.recent), align: :right)
    :ratio => ui.label(cells.ratio(row.trend), style: style, align: :right)
    :graph => {
      counts = row.periods(graph_columns, graph_column_seconds)
      ui.label(cells.graph(counts), style: style)
    }
    :pattern =>
      ui.styled_text(cells.pattern_runs(row), wraps: false, first_column: state.first_column)
  }
}
