import ./grouper { Grouper }
import ./pattern { Line }

// A line that's written so many times in each second from `from` until `to`.
type Flow { text: Text, from: Second, to: Second, rate: Size = 1 }

// Every line of `existing` was in the file at the start.
fn tally_after(existing: [Str], flows: [Flow], now: Second) -> Tally {
  var grouper = Grouper.new()
  for text in existing { grouper.add_line(Line { text, arrival: :existing }) }
  for second in 0..=now {
    for flow in flows {
      if not flow.from <= second < flow.to { continue }
      for _ in 0..flow.rate {
        grouper.add_line(Line { text: flow.text, arrival: :live(second) })
      }
    }
  }

  grouper.tally
}

fn order(tally: Tally, now: Second, wanted: Order = :usual) -> List<(Text, Standing)> {
  in_order(rows(tally, now), wanted).map(row => (row.pattern.template.text(), row.standing))
}

test "bursts and new patterns are above far busier ones" {
  flows = [
    Flow { text: "busy", from: 0, to: 100, rate: 50 },
    Flow { text: "doubled", from: 0, to: 100, rate: 5 },
    Flow { text: "doubled", from: 90, to: 100, rate: 5 },
    Flow { text: "mild", from: 0, to: 100 },
    Flow { text: "mild", from: 90, to: 100, rate: 3 },
    Flow { text: "sharp", from: 95, to: 100, rate: 2 },
    Flow { text: "newer", from: 99, to: 100 },
    Flow { text: "new", from: 50, to: 100 },
  ]
  expect order(tally_after(["stale", "sharp"], flows, 100), 100) == [
    ("sharp", :burst),
    ("mild", :burst),
    ("newer", :new),
    ("new", :new),
    ("busy", :usual),
    ("doubled", :usual),
    ("stale", :usual),
  ]
}

test "a pattern is new for a minute, unless it was in a file at the start" {
  flows = [Flow { text: "known", from: 5, to: 6 }, Flow { text: "fresh", from: 5, to: 6 }]
  tally = tally_after(["known"], flows, 5)
  expect order(tally, 64) == [("fresh", :new), ("known", :usual)]
  expect order(tally, 65) == [("known", :usual), ("fresh", :usual)]
}

test "errors come first among the lifted rows, and again among the untagged ones" {
  flows = [
    Flow { text: "INFO sharp", from: 95, to: 100, rate: 9 },
    Flow { text: "WARN mild", from: 95, to: 100, rate: 2 },
    Flow { text: "ERROR known", from: 95, to: 100, rate: 9 },
    Flow { text: "ERROR new", from: 50, to: 100 },
    Flow { text: "newer", from: 99, to: 100 },
    Flow { text: "INFO no error", from: 0, to: 100, rate: 50 },
    Flow { text: "WARN steady", from: 0, to: 100, rate: 5 },
    Flow { text: "FATAL rare", from: 0, to: 1 },
  ]
  var tally = tally_after(["ERROR known", "INFO sharp", "WARN mild", "ERROR stale"], flows, 100)
  tally.set_familiar(0, true, ["ERROR", "known"])
  expect order(tally, 100, :errors_first) == [
    ("ERROR new", :new),
    ("ERROR known", :familiar_burst),
    ("WARN mild", :burst),
    ("INFO sharp", :burst),
    ("newer", :new),
    ("FATAL rare", :usual),
    ("ERROR stale", :usual),
    ("WARN steady", :usual),
    ("INFO no error", :usual),
  ]
}
