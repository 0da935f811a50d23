// Spells the number in letters, since digits would be blanked.
fn word(number: u8) -> Text { "{Char('a' + number / 16)}{Char('a' + number % 16)}x" }

fn template_of(words: [u8]) -> Template { Template.of_line(words.map(word).join(" ")) }

fn finds(listed: Template, wanted: Template) -> Bool {
  var index = Index.new()
  index.add(7, listed)
  index.candidates(wanted) == [7]
}

// Each of `changes` puts another word at a place in the line.
test "the index never hides a fold" (line: List<u8>, changes: List<(u8, u8)>, added: List<u8>) {
  var changed = line + added.first_items(3)
  for (at, other) in changes.first_items(changed.size / 2) { changed[at % changed.size] = other }
  (first, second) = (template_of(line), template_of(changed))
  both = first.fold(second) else return
  for (a, b) in [(first, second), (second, first), (both, first), (second, both)] {
    expect finds(a, b)
  }
}

test "the longest lines fold at just over half of their words, however often those repeat" {
  kinds = each(1, 7, 101)
  shared = List.filled_by(101, at => u8(at % kinds))
  first = template_of(shared + List.filled_by(99, at => u8(101 + at % 70)))
  second = template_of(shared + List.filled_by(99, at => u8(180 + at % 70)))
  expect first.fold(second) is not none and finds(first, second)
}

test "a word that's repeated counts each time" {
  expect not finds(Template.of_line("a a a a b"), Template.of_line("a b b b b"))
}
