// How a row's parts are worded and colored.
import extra/tui { Color, Run, Style }
import ./ranking { Row, Standing }
import ./shape

pub table tag(standing: Standing) -> Str {
  :burst => "BURST"
  :new   => "NEW"
  :usual => ""
}

pub table style(standing: Standing) -> Style {
  :burst => Style { color: :magenta, bold: true }
  :new   => Style { color: :green, bold: true }
  :usual => Style {}
}

pub fn badge(text: Str, color: Color) -> Run {
  Run { text: " {text} ", style: Style { color: :black, background: color, bold: true } }
}

pub fn counted(count: Int, noun: Str) -> Text {
  "{count.with_commas()} {noun}{if count == 1 { "" } else { "s" }}"
}

// The pattern's words, in the color of its log level, and its blanks.
pub fn pattern_runs(row: Row) -> List<Run> {
  text = row.pattern.template.text()
  if text.is_empty() {
    return [Run { text: "(empty line)", style: Style { dim: true } }]
  }

  color: Color = match row.pattern.template.levels.first() {
    some(:error) => :red
    some(:warning) => :yellow
    else => :usual
  }

  var runs = List<Run>()
  for part in text.split(shape.blank) {
    if not runs.is_empty() { runs.push(Run { text: "__", style: Style { color: :cyan } }) }
    runs.push(Run { text: part, style: Style { color } })
  }

  runs
}
