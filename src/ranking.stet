// Puts the patterns in the order that they deserve attention.
import ./history { Second }
import ./pattern { Pattern }
import ./tally { Id, Tally }
import ./trend { Trend }

const new_seconds = 60

// From the top of the list to the bottom.
pub type Standing = burst | new | usual

pub data Row { id: Id, pattern: Frozen<Pattern>, trend: Trend, standing: Standing }

pub fn rows(tally: Tally, now: Second) -> List<Row> {
  claim result.size == tally.patterns.size
  claim result.sum(row => row.pattern.count) == tally.lines_read
  claim every row in result { row.trend == row.pattern.trend(now) }

  // Nothing that's new or bursting is below a pattern that's neither.
  claim every upper in 0..result.size {
    every lower in upper..result.size {
      if needs_attention(result[lower], now) { needs_attention(result[upper], now) }
    }
  }

  var all = tally.patterns.entry_list().map(entry => row_for(entry.key, entry.value, now))
  all.sort_by(row => (Int(row.standing), -weight(row), -row.pattern.count, row.id))
  all
}

spec fn needs_attention(row: Row, now: Second) -> Bool {
  row.trend.is_burst() or (row.pattern.first_seen is some(second) and now < second + 60)
}

fn row_for(id: Id, pattern: Frozen<Pattern>, now: Second) -> Row {
  trend = pattern.trend(now)
  is_new = pattern.first_seen is some(second) and now - second < new_seconds
  standing: Standing = if trend.is_burst() { :burst } else if is_new { :new } else { :usual }
  Row { id, pattern, trend, standing }
}

// Orders the rows of one standing, the heaviest first: the sharpest burst, the newest pattern and
// the busiest of the rest. That's over five minutes, so that the list doesn't keep shuffling.
fn weight(row: Row) -> Int {
  (recent, past) = (row.trend.recent, row.trend.past)
  match row.standing {
    :burst => recent.lines * past.seconds / (past.lines + 1)
    :new => row.id
    :usual => recent.lines + past.lines
  }
}
