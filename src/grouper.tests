import random

pub fn grouped(lines: [Text]) -> Grouper {
  var grouper = Grouper.new()
  for text in lines { grouper.add_line(Line { text, arrival: :existing }) }
  grouper
}

// These two let index.tests search an index that a grouper has kept up through folds and merges.
pub fn candidate_ids(edit grouper: Grouper, wanted: Template) -> List<Id> {
  grouper.index.candidates(wanted)
}

pub fn match_ids(edit grouper: Grouper, wanted: Template) -> List<Id> {
  grouper.matches(wanted).map(found => found.id)
}

// Each pattern's count and text, in the order of their text.
fn summary(lines: [Text]) -> List<(Int, Text)> {
  patterns = grouped(lines).tally.patterns.values()
  patterns
    .map(each => (Int(each.count), each.template.text().replace("0", "_")))
    .sorted_by(row => row.1)
}

test "similar lines share a pattern, and others get their own" {
  expect summary([
    "12:00:01 INFO user ann logged in",
    "12:00:02 ERROR disk sda1 is full",
    "",
    "12:00:03 \x1b[32mINFO\x1b[0m user bob logged in",
    "",
  ]) == [(2, ""), (1, "_ ERROR disk _ is full"), (2, "_ INFO user _ logged in")]
}

test "patterns merge when a line shows that they're alike, and keep all of their lines" {
  before: List<Text> = [
    "user ann bought figs today",
    "user bob bought nuts today",
    "user bob bought nuts today",
    "user cat bought rice today",
  ]
  expect summary(before).size == 3

  after = before + ["user cat bought eggs today"]
  expect summary(after) == [(5, "user _ bought _ today")]
  expect grouped(after).tally.current_id(each(0, 1, 3)) == 0
}

test "a merged pattern's samples are the latest five lines of both" {
  lines: List<Text> = [
    "user ann bought 1 fig today",
    "user bob bought 2 nuts today",
    "user ann bought 3 fig today",
    "user bob bought 4 nuts today",
    "user bob bought 5 nuts today",
    "user ann bought 6 eggs today",
  ]
  expect grouped(lines).tally.patterns[0].samples.map(sample => sample.text) == lines[1..]
  expect grouped(lines + lines[..1]).tally.patterns[0].samples.map(sample => sample.number)
    == [2, 3, 4, 5, 6]
}

test "a line goes to a pattern that covers it, before one that it would widen" {
  expect summary(["x b c d e", "a b c p", "a b c q", "a b c d e"])
    == [(3, "a b c _"), (1, "x b c d e")]
}

test "a crowd of loosely similar lines folds, though no value ever repeats" {
  lines = ["a", "b", "c", "d", "e"].map(letter => "user {letter}{letter} bought {letter} today")
  expect summary(lines[..4]).size == 4
  expect summary(lines) == [(5, "user _ bought _ today")]
}

fn are_close(a: Template, b: Template) -> Bool { a.fold(b) is some(both) and a.is_close(b, both) }

// With so few words, generated lines often fold and their patterns often merge.
pub type Word = ann | bob | cat | dog | eel | error

test "whatever the lines, each is counted in a pattern that keeps most of it" (
  lines: List<List<Word>>,
) {
  var grouper = Grouper.new(), placed = List<(Id, List<Text>)>()
  for line in lines {
    words = line.first_items(9).map(word => "{word}")
    text = words.join(" ")
    placed.push((grouper.place(Template.of_line(text), Line { text, arrival: :existing }), words))
  }

  patterns = grouper.tally.patterns
  for id, pattern in patterns {
    members = placed.filter(((first_id, _)) => grouper.tally.current_id(first_id) == id)
    expect members.size == pattern.count
    kept = pattern.template.words
    for (_, words) in members {
      expect kept.all(word => words.has(word)) and (words.is_empty() or 2 * kept.size > words.size)
      expect words.has("error") == members[0].1.has("error")
    }

    // The index hasn't hidden a pattern that this one should have merged with.
    expect patterns.all(
      (other, rival) => other == id or not are_close(pattern.template, rival.template)
    )
  }
}

fn Grouper.place_text(edit self, text: Str) -> Id {
  @place(Template.of_line(text), Line { text, arrival: :existing })
}

// Most of the words are those of one sentence, so that several patterns come to cover a line.
fn variation(edit rng: random.Rng) -> Text {
  var words = List<Text>()
  for usual in "a b c d e f g h i".words() {
    match rng.below(10) {
      0 => {}
      1..=3 => words.push("{usual}{Char(u8('a' + rng.below(3)))}")
      else => words.push(usual)
    }
  }

  words.join(" ")
}

test "a line goes where it went before, whatever has come in between" (seed: u16) {
  set_time_limit(120s)
  var rng = random.new(seed), grouper = Grouper.new(), placed = List<(Text, Id)>()
  for _ in 0..60 {
    text = variation(edit rng)
    placed.push((text, grouper.place_text(text)))
    for (earlier, id) in placed {
      expect grouper.place_text("12:00 {earlier}.") == grouper.tally.current_id(id)
    }
  }
}

test "nothing is kept for the different lines that a pattern already covers" {
  var grouper = grouped(["user ann logged in", "user bob logged in"])
  before = (copy grouper.stages, copy grouper.index)
  for letter in "cdefghijklm".chars { _ = grouper.place_text("user {letter} logged in") }
  expect (grouper.stages, grouper.index) == before and grouper.tally.patterns.size == 1
}

test "a line follows its pattern into a merge, though another has come to cover it" {
  line = "a b c d e f g h i j k l m n o"
  var grouper = grouped(["a b c d e f g h s t u v w", "a b c d e f g h i j k l m"])
  expect grouper.place_text(line) == 1
  for rival in ["h i j k l m n o p", "h i j k l m n o q"] { expect grouper.place_text(rival) == 3 }
  expect grouper.place_text("a b c d e f g h x") == 0 and grouper.tally.current_id(1) == 0
  expect grouper.place_text(line) == 0
}

type Request { words: List<Word>, has_failed: Bool }

test "whatever words they have, failed requests share no pattern with others" (
  requests: List<Request>,
) {
  var grouper = Grouper.new(), failed = List<Id>(), served = List<Id>()
  for request in requests {
    path = request.words.first_items(6).map(word => "{word}").join("/")
    edit ids = if request.has_failed { failed } else { served }
    status = if request.has_failed { 503 } else { 200 }
    ids.push(grouper.place_text("\"GET /{path} HTTP/1.1\" {status} 12"))
  }

  with_failures = Set.of(failed.map(id => grouper.tally.current_id(id)))
  expect not served.any(id => with_failures.has(grouper.tally.current_id(id)))
}
