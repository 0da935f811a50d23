import random
import /test/words { spelled }
import ./grouper { Grouper, candidate_ids, grouped, match_ids }
import ./pattern { Line }

fn template_of(numbers: [u8]) -> Template {
  Template.of_line(numbers.map(number => spelled(number)).join(" "))
}

fn finds(listed: Template, wanted: Template) -> Bool {
  var index = Index.new()
  index.add(7, listed)
  index.candidates(wanted) == [7]
}

// Each of `changes` puts another word at a place in the line.
test "the index never hides a fold" (line: List<u8>, changes: List<(u8, u8)>, added: List<u8>) {
  var changed = line + added.first_items(3)
  for (at, other) in changes.first_items(changed.size / 2) { changed[at % changed.size] = other }
  (first, second) = (template_of(line), template_of(changed))
  both = first.fold(second) else return
  for (a, b) in [(first, second), (second, first), (both, first), (second, both)] {
    expect finds(a, b)
  }
}

test "the longest lines fold at just over half of their words, however often those repeat" {
  kinds = each(1, 7, 101)
  shared = List.filled_by(101, at => u8(at % kinds))
  first = template_of(shared + List.filled_by(99, at => u8(101 + at % 70)))
  second = template_of(shared + List.filled_by(99, at => u8(180 + at % 70)))
  expect first.fold(second) is not none and finds(first, second)
}

test "a word that's repeated counts each time" {
  expect not finds(Template.of_line("a a a a b"), Template.of_line("a b b b b"))
}

test "a pattern is found until it's removed, and one with no words only by a line with none" {
  (wordless, worded) = (Template.of_line("12:00"), Template.of_line("a b"))
  var index = Index.new()
  for id, listed in [wordless, worded, wordless, worded] { index.add(id, listed) }
  expect index.candidates(wordless) == [0, 2] and index.candidates(worded) == [1, 3]
  for id in [0, 1] { index.remove(id) }
  expect index.candidates(wordless) == [2] and index.candidates(worded) == [3]
}

// The slow way, which tries to fold with every pattern.
fn full_search(among: Grouper, wanted: Template) -> List<Id> {
  among.tally.patterns.filter((_, each) => each.template.fold(wanted) is not none).keys().sorted()
}

fn sentence(words: [grouper.Word]) -> Text { words.first_items(9).map(word => "{word}").join(" ") }

test "the index finds all that a search of every pattern does" (
  lines: List<List<grouper.Word>>,
  last: List<grouper.Word>,
) {
  var all = grouped(lines.map(line => sentence(line)))
  wanted = Template.of_line(sentence(last))
  expect match_ids(edit all, wanted) == full_search(all, wanted)
}

// The line with about half of its words moved, replaced or left out, so that it only just folds
// with it or only just doesn't.
fn disturbed(edit rng: random.Rng, line: [Text], vocabulary: Int) -> List<Text> {
  var words = copy line
  for _ in 0..rng.below(line.size + 1) {
    word = words.remove(rng.below(words.size))
    match rng.below(8) {
      0 => {}
      1..=2 => words.insert(rng.below(words.size + 1), spelled(rng.below(vocabulary)))
      else => words.insert(rng.below(words.size + 1), word)
    }
  }

  words
}

test "a line is compared word by word with just the patterns that it folds with" (seed: u16) {
  set_time_limit(120s)
  var rng = random.new(seed), all = Grouper.new()
  (size, vocabulary) = (each(3, 23, 64, 65, 130, 200), [3, 30, 600][rng.below(3)])
  line = List.filled_by(size, _ => spelled(rng.below(vocabulary)))
  for _ in 0..10 {
    text = disturbed(edit rng, line, vocabulary).join(" ")
    wanted = Template.of_line(text)
    expect candidate_ids(edit all, wanted) == full_search(all, wanted)
    all.add_line(Line { text, arrival: :existing })
  }
}
