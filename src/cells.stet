// How a row's parts are worded and colored.
import extra/tui { Color, Run, Style }
import ./ranking { Row, Standing }
import ./shape
import ./trend { Rate, Trend }

const bars: [Str; 8] = [" ", "▁", "▂", "▃", "▄", "▅", "▆", "▇"]

pub table tag(standing: Standing) -> Str {
  :burst          => "BURST"
  :new            => "NEW"
  :familiar_burst => "burst"
  :usual          => ""
  :familiar       => "fam."
}

pub table style(standing: Standing) -> Style {
  :burst          => Style { color: :magenta, bold: true }
  :new            => Style { color: :green, bold: true }
  :familiar_burst => Style { color: :magenta }
  :usual          => Style {}
  :familiar       => Style { dim: true }
}

pub fn badge(text: Str, color: Color) -> Run {
  Run { text: " {text} ", style: Style { color: :black, background: color, bold: true } }
}

pub fn counted(count: Int, noun: Str) -> Text {
  "{count.with_commas()} {noun}{if count == 1 { "" } else { "s" }}"
}

// The pattern's words, in the color of its log level, and its blanks.
pub fn pattern_runs(row: Row) -> List<Run> {
  text = row.pattern.template.text()
  if text.is_empty() {
    return [Run { text: "(empty line)", style: Style { dim: true } }]
  }

  color: Color = match row.urgency() {
    :error => :red
    :warning => :yellow
    :ordinary => :usual
  }

  dim = row.pattern.is_familiar
  var runs = List<Run>()
  for part in text.split(shape.blank) {
    if not runs.is_empty() {
      runs.push(Run { text: "__", style: Style { color: :cyan, dim } })
    }

    runs.push(Run { text: part, style: Style { color, dim } })
  }

  runs
}

pub fn rate(of: Rate) -> Text { short_number(of.per_second() else return "-") }

pub fn ratio(of: Trend) -> Text {
  times = of.ratio() else return "-"
  if times == F64.infinity() { "from 0" } else { "×{short_number(times)}" }
}

// Never rounds a small number to 0, which would say that nothing happened.
fn short_number(number: F64) -> Text {
  if number == 0.0 { return "0" }
  if number < 0.05 { return "<0.1" }
  number.to_fixed(if number < 9.95 { 1 } else { 0 })
}

// A bar for each count, scaled to the largest. Even one line shows, and the tallest bar stops short
// of the row above.
pub fn graph(counts: [Int]) -> Text {
  largest = max(counts.max() else 0, 1)
  counts.map(count => bars[(count * (bars.size - 1)).ceil_div(largest)]).join("")
}

expect graph([0, 1, 500, 1000]) == " ▁▄▇"
expect graph([0, 0]) == "  "
expect [0.0, 0.01, 0.26, 9.96, 1234.0].map(short_number) == ["0", "<0.1", "0.3", "10", "1234"]
