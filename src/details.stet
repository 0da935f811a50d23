// The page for one pattern: its whole text, its rates, a larger graph and sample lines.
import extra/term_ui as ui
import extra/tui { Run, Style }
import ./cells
import ./onset { Onset }
import ./ranking { Row }
import ./shape
import ./trend

// The graph covers five minutes, or as much of them as there's room for.
const graph_columns = 60
const graph_column_seconds = 5

const muted = Style { dim: true }

pub fn show(row: Row, onset: Onset?) {
  ui.panel(title(row), height: :fill, padding: (1, 0), () => ui.scroll("details", () => {
    ui.styled_text(cells.pattern_runs(row))
    ui.text(comparison(row), style: cells.style(row.standing))
    if onset is some(since) and row.began_at() is some(time) {
      ui.label("Its first line was at {since.clock_text(time)}")
    }

    graph(row)
    ui.separator()
    ui.label("Latest lines, the newest first", style: muted)
    for _, sample in reverse row.pattern.samples {
      ui.styled_text([
        Run { text: "{sample.source}  ", style: Style { color: :cyan } },
        Run { text: shape.without_colors(sample.text) },
      ])
    }
  }))
}

fn title(row: Row) -> Text {
  lines = cells.counted(row.pattern.count, "line")
  match row.standing {
    :burst => "{lines}, in a burst"
    :new => "{lines}, new"
    :familiar_burst => "{lines}, familiar but in a burst"
    :usual => lines
    :familiar => "{lines}, familiar"
  }
}

fn comparison(row: Row) -> Text {
  of = row.trend
  if of.recent.seconds == 0 { return "No rate yet" }
  recent = "{cells.rate(of.recent)}/s in the last {of.recent.seconds} s"
  if not of.has_past() { return "{recent}, with too short a past to compare" }
  ratio = if of.ratio() is none { "" } else { " ({cells.ratio(of)})" }
  end = if row.has_fixed_past() { " the onset" } else { "" }
  "{recent}, against {cells.rate(of.past)}/s in the {of.past.seconds} s before{end}{ratio}"
}

fn graph(row: Row) {
  ui.with_size(height: :fixed(5), (room, _) => {
    columns = min(room, graph_columns)
    counts = row.periods(columns, graph_column_seconds)
    peak = trend.Rate { lines: counts.max() else return, seconds: graph_column_seconds }
    ui.column(width: :fixed(columns), () => {
      ui.sparkline(
        counts.map(count => Size(count)),
        style: cells.style(row.standing),
        height: :fixed(4),
      )
      ui.row(style: muted, () => {
        ui.label("{columns * graph_column_seconds} s ago")
        ui.label("peak {cells.rate(peak)}/s", align: :center, width: :fill)
        ui.label("now")
      })
    })
  })
}
