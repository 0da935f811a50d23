// Familiar marks, as `f` puts them on and takes them off.
import random
import ./pattern { Line }
import ./screen { Screen, escape, open }
import ./watch { Watch, Watcher }

with Watch = Watcher.new(Clock.monotonic())

// What a mark does

test "f sinks a new pattern and leaves the cursor for the next, and f again brings it back" {
  var screen = open(["old"])
  screen.pass(1, ["first", "second"])
  screen.press("f")
  expect screen.rows()[2..5] == ["NEW 1 1.0 - ▇ first", "1 0 - old", "fam. 1 1.0 - ▇ second"]
  expect screen.is_on("first")

  screen.press("jjf")
  expect screen.rows()[2] == "NEW 1 1.0 - ▇ second" and screen.is_on("second")
}

test "f on the samples page stays with its pattern, and so does the cursor" {
  var screen = open(["tick", "tick", "tick", "other", "other"])
  screen.pass(5)
  screen.press("\r")
  expect screen.title() == "3 lines" and screen.shows("f mark familiar")
  expect screen.shows("0/s in the last 5 s, with too short a past to compare")
  screen.press("f")
  expect screen.shows("tick") and screen.title() == "3 lines, familiar" and screen.shows("f unmark")
  screen.press(escape)
  expect screen.rows()[2..4] == ["2 0 - other", "fam. 3 0 - tick"] and screen.is_on("fam.")
}

test "a familiar pattern's burst is still lifted, but below what's new" {
  var screen = open(["known", "busy"])
  screen.press("f")
  screen.pass(20, ["busy", "busy", "busy"])
  screen.pass(10, ["busy", "busy", "busy", "known", "fresh"])
  rows = screen.rows()
  expect rows[2].ends_with("fresh") and rows[3].starts_with("burst") and rows[4].ends_with("busy")
  expect rows[0].ends_with("1 burst 1 new")
}

// When a mark comes off

fn error_saying(message: Str, time: Str = "11:55:00") -> Text {
  `{"time": "2027-01-06T`
    + time
    + `Z", "level": "error", "service": "shop", "msg": "`
    + message
    + `"}`
}

// The cursor is on the errors' row.
fn open_shop() -> Screen {
  error = error_saying("client closed connection")
  open(List.filled(5, error[..]) + List.filled(3, "INFO cache hit"[..]))
}

test "a mark comes off when a line takes one of its words, and only then" {
  var screen = open_shop()
  screen.press(each("f", "ef"))
  screen.pass(1, [error_saying("client closed connection", "11:56:07")])
  expect screen.tags() == [("", 3), ("fam.", 6)]
  screen.pass(1, [error_saying("disk is full")])
  expect screen.tags() == [("", 7), ("", 3)]

  screen.press("f")
  screen.pass(1, [error_saying("queue is stuck")])
  expect screen.tags() == [("", 3), ("fam.", 8)]
}

test "a mark stays on when a line only adds words" {
  var screen = open(["job has ended"])
  screen.press("f")
  screen.pass(1, ["job has ended early"])
  expect screen.tags() == [("fam.", 2)] and screen.rows()[2].ends_with("job has ended __")
}

test "a mark doesn't take if a word has gone since the live list was drawn" {
  var screen = open_shop()
  Watch.add_line(Line { text: error_saying("disk is full"), arrival: :existing })
  screen.press("f")
  expect screen.tags() == [("", 6), ("", 3)]
}

test "two marks come off when their patterns lose words by merging" {
  start = "backup of the main store"
  var screen = open(["{start} has finished cleanly", "{start} was stopped early"])
  screen.press("ff")
  expect screen.tags() == [("fam.", 1), ("fam.", 1)]
  screen.pass(1, ["{start} has gone missing"])
  expect screen.tags() == [("", 3)]
}

test "a frozen view shows that a mark has come off when it's resumed" {
  (before, after) = each(("f ", ""), (" f", ""), (" ", "f"))
  var screen = open_shop()
  screen.press(before)
  frozen = screen.rows()
  screen.pass(1, [error_saying("disk is full")])
  expect screen.rows()[1..] == frozen[1..]
  screen.press(after)
  expect screen.tags().has(("fam.", 5))
  screen.press(" ")
  expect screen.tags() == [("", 6), ("", 3)]
}

test "a mark in a frozen view moves nothing, and is lost with a word that a merge has taken" {
  var screen = open(["user ann bought figs today", "user bob bought nuts today", "tick"])
  screen.press(" ")
  screen.pass(1, ["user ann bought rice today"])
  screen.press("jf")
  expect screen.rows()[3] == "fam. 1 - - user bob bought nuts today"
  screen.press(" ")
  expect screen.rows()[2] == "3 1.0 - ▇ user __ bought __ today"
}

type Word = ann | bob | cat | dog

// Lines with the same start and one of a few endings, which widen and merge each other's patterns.
fn backup_line(edit rng: random.Rng) -> Text {
  ending = List.filled_by(2 + rng.below(3), _ => "{Word.all[rng.below(4)]}")
  "{["backup", "ERROR restore"][rng.below(2)]} of the store {ending.join(" ")}"
}

test "whatever is typed or written, a mark lasts just as long as the words that it was for" (
  seed: u16,
) {
  var rng = random.new(seed), screen = open([]), marks = Map<Int, List<Text>>()
  for _ in 0..30 {
    if rng.below(3) == 0 {
      before = Watch.board(:usual).rows
      number = Watch.lines_read()
      Watch.add_line(Line { text: backup_line(edit rng), arrival: :existing })
      after = Watch.board(:usual).rows

      // A merge takes in a pattern that has just lost a word.
      if after.size < before.size {
        got_it = after.filter(row => row.pattern.samples.any(sample => sample.number == number))
        marks.swap_remove(got_it[0].id)
      }
    } else {
      key = ["f", "f", "j", "k", " ", "e"][rng.below(6)]
      if key == "f" and screen.state.selected_row() is some(row) {
        id = Watch.current_id(row.id)
        if row.pattern.is_familiar {
          marks.swap_remove(id)
        } else {
          marks[id] = row.pattern.template.words
        }
      }

      screen.press(key)
    }

    for row in Watch.board(:usual).rows {
      has_words = marks.get(row.id) is some(words) and row.pattern.template.has_in_order(words)
      expect row.pattern.is_familiar == has_words
    }
  }
}
