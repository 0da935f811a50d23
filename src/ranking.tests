import random
import ./grouper { Grouper }
import ./pattern { Line }

// A line that's written so many times in each second from `from` until `to`.
type Flow { text: Text, from: WatchSecond, to: WatchSecond, rate: Size = 1 }

// Every line of `existing` was in the file at the start.
fn tally_after(existing: [Str], flows: [Flow], now: WatchSecond) -> Tally {
  var grouper = Grouper.new()
  for text in existing { grouper.add_line(Line { text, arrival: :existing }) }
  for second in 0..=now {
    for flow in flows {
      if not flow.from <= second < flow.to { continue }
      for _ in 0..flow.rate {
        grouper.add_line(Line { text: flow.text, arrival: :live(second) })
      }
    }
  }

  grouper.tally
}

fn order(tally: Tally, now: WatchSecond, wanted: Order = :usual) -> List<(Text, Standing)> {
  in_order(rows(tally, now), wanted).map(row => (row.pattern.template.text(), row.standing))
}

test "bursts and new patterns are above far busier ones" {
  flows = [
    Flow { text: "busy", from: 0, to: 100, rate: 50 },
    Flow { text: "doubled", from: 0, to: 100, rate: 5 },
    Flow { text: "doubled", from: 90, to: 100, rate: 5 },
    Flow { text: "mild", from: 0, to: 100 },
    Flow { text: "mild", from: 90, to: 100, rate: 3 },
    Flow { text: "sharp", from: 95, to: 100, rate: 2 },
    Flow { text: "newer", from: 99, to: 100 },
    Flow { text: "new", from: 50, to: 100 },
  ]
  expect order(tally_after(["stale", "sharp"], flows, 100), 100) == [
    ("sharp", :burst),
    ("mild", :burst),
    ("newer", :new),
    ("new", :new),
    ("busy", :usual),
    ("doubled", :usual),
    ("stale", :usual),
  ]
}

test "a pattern is new for a minute, unless it was in a file at the start" {
  flows = [Flow { text: "known", from: 5, to: 6 }, Flow { text: "fresh", from: 5, to: 6 }]
  tally = tally_after(["known"], flows, 5)
  expect order(tally, 64) == [("fresh", :new), ("known", :usual)]
  expect order(tally, 65) == [("known", :usual), ("fresh", :usual)]
}

test "errors come first among the lifted rows, and again among the untagged ones" {
  flows = [
    Flow { text: "INFO sharp", from: 95, to: 100, rate: 9 },
    Flow { text: "WARN mild", from: 95, to: 100, rate: 2 },
    Flow { text: "ERROR known", from: 95, to: 100, rate: 9 },
    Flow { text: "ERROR new", from: 50, to: 100 },
    Flow { text: "newer", from: 99, to: 100 },
    Flow { text: "INFO no error", from: 0, to: 100, rate: 50 },
    Flow { text: "WARN steady", from: 0, to: 100, rate: 5 },
    Flow { text: "FATAL rare", from: 0, to: 1 },
  ]
  var tally = tally_after(["ERROR known", "INFO sharp", "WARN mild", "ERROR stale"], flows, 100)
  tally.mark(0, ["ERROR", "known"])
  expect order(tally, 100, :errors_first) == [
    ("ERROR new", :new),
    ("ERROR known", :familiar_burst),
    ("WARN mild", :burst),
    ("INFO sharp", :burst),
    ("newer", :new),
    ("FATAL rare", :usual),
    ("ERROR stale", :usual),
    ("WARN steady", :usual),
    ("INFO no error", :usual),
  ]
}

const named_levels: [(Str, Urgency); 5] = [
  ("trace", :ordinary),
  ("Info", :ordinary),
  ("WARN", :warning),
  ("error", :error),
  ("fatal", :error),
]

// A member of an object that names a level, but doesn't give the object's own.
fn decoy(edit rng: random.Rng, name: Str) -> Text {
  forms = [
    `"@":null`,
    `"kind":"@"`,
    `"sublevel":"@"`,
    `"x\"level":"@"`,
    `"key":"level","@":1`,
    `"inner":{"level":"@"}`,
    `"inner":{"a":{},"b":"}","level":"@"}`,
    `"list":["level",{"level":"@"},[]]`,
    `"msg":"sent {\"level\":\"@\"}"`,
    `"msg":"{[ @ \\"`,
    `"msg":"é \",\"level\":\"@"`,
    `"log":"{\"text\":\"@ \\u001b[0m\"}"`,
  ]
  forms[rng.below(forms.size)].replace("@", name)
}

// An object with some decoys and perhaps a level among them, and the color that it should have.
fn json_line(edit rng: random.Rng) -> (Text, Urgency) {
  var members = List<Text>(), first: Urgency? = none, own: Urgency? = none
  for _ in 0..1 + rng.below(4) {
    (name, color) = named_levels[rng.below(named_levels.size)]
    if first is none { first = color }
    if rng.below(3) == 0 {
      members.push(`"level"` + [":", " : ", ":  "][rng.below(3)] + "\"{name}\"")
      if own is none { own = color }
    } else {
      members.push(decoy(edit rng, name))
    }
  }

  line =
    "\{" + members.join([",", ", "][rng.below(2)]) + `,"end":"` + "the same words ".repeat(9) + `"}`
  (line, own else first else panic("each member names a level"))
}

test "a row's color is that of each JSON line in it, whatever else they hold" (seed: u16) {
  var rng = random.new(seed)
  for _ in 0..10 {
    lines = List.filled_by(5, _ => json_line(edit rng))
    for row in rows(tally_after(lines.map(line => line.0[..]), [], 0), 0) {
      for sample in row.pattern.samples { expect row.urgency() == lines[sample.number].1 }
    }
  }
}
