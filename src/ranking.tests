import ./grouper { Grouper }
import ./pattern { Line }

// A line that's written so many times in each second from `from` until `to`.
type Flow { text: Text, from: Second, to: Second, rate: Size = 1 }

// Every line of `existing` was in the file at the start.
fn tally_after(existing: [Str], flows: [Flow], now: Second) -> Tally {
  var grouper = Grouper.new()
  for text in existing { grouper.add_line(Line { text, arrival: :existing }) }
  for second in 0..=now {
    for flow in flows {
      if not flow.from <= second < flow.to { continue }
      for _ in 0..flow.rate {
        grouper.add_line(Line { text: flow.text, arrival: :live(second) })
      }
    }
  }

  grouper.tally
}

fn order(tally: Tally, now: Second) -> List<(Text, Standing)> {
  rows(tally, now).map(row => (row.pattern.template.text(), row.standing))
}

test "bursts and new patterns are above far busier ones" {
  flows = [
    Flow { text: "busy", from: 0, to: 100, rate: 50 },
    Flow { text: "doubled", from: 0, to: 100, rate: 5 },
    Flow { text: "doubled", from: 90, to: 100, rate: 5 },
    Flow { text: "mild", from: 0, to: 100 },
    Flow { text: "mild", from: 90, to: 100, rate: 3 },
    Flow { text: "sharp", from: 95, to: 100, rate: 2 },
    Flow { text: "newer", from: 99, to: 100 },
    Flow { text: "new", from: 50, to: 100 },
  ]
  expect order(tally_after(["stale", "sharp"], flows, 100), 100) == [
    ("sharp", :burst),
    ("mild", :burst),
    ("newer", :new),
    ("new", :new),
    ("busy", :usual),
    ("doubled", :usual),
    ("stale", :usual),
  ]
}

test "a pattern is new for a minute, unless it was in a file at the start" {
  flows = [Flow { text: "known", from: 5, to: 6 }, Flow { text: "fresh", from: 5, to: 6 }]
  tally = tally_after(["known"], flows, 5)
  expect order(tally, 64) == [("fresh", :new), ("known", :usual)]
  expect order(tally, 65) == [("known", :usual), ("fresh", :usual)]
}
