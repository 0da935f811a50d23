// What a group of lines has in common, and the rule for when two groups are alike enough to fold.
// A single line is a template too, so one rule covers adding a line and merging two patterns.
part proofs/template

import ./access_log
import ./level { Level }
import ./shape
import ./urgency { Urgency }

// Comparing two lines takes time by the square of their words, so a line of thousands would stall
// the screen. What comes after this many is one blank.
pub const compared_words = 200

// `gaps` holds the punctuation and blanks before, between and after the words. `longest` is the
// number of words in the longest line that has been folded in. Each of its lines has its `levels`,
// `is_failed_request` and `urgency`. Color alone wouldn't keep a failed request apart from one that
// succeeded and has a word like `error` in it.
pub type Template {
  pub readonly words: List<Text>,
  pub readonly longest: Size,
  pub readonly levels: List<Level>,
  pub readonly is_failed_request: Bool,
  pub readonly urgency: Urgency,
  gaps: List<Text>,
}
  claim @gaps.size == @words.size + 1
  claim if @is_failed_request { @urgency is :error }

  // However often it's folded, it keeps most of its longest line's words. Without this, a pattern
  // could wear away a word at a time until it swallowed everything.
  claim @words.size <= @longest and (@longest == 0 or 2 * @words.size > @longest)

pub fn Template.of_line(line: Str, is_cut: Bool = false) -> Template {
  claim result.longest == result.words.size
  claim result.is_failed_request == access_log.is_failed_request(shape.without_colors(line), is_cut)

  plain = shape.without_colors(line)
  var (words, gaps) = shape.split(shape.of(plain))
  if words.size > compared_words {
    words.truncate(compared_words)
    gaps.truncate(compared_words + 1)
    shape.add_blank(edit gaps[compared_words])
  }

  levels = level.named_in(plain)
  is_failed_request = access_log.is_failed_request(plain, is_cut)
  Template {
    longest: words.size,
    urgency: urgency.of(line, levels, is_failed_request),
    levels,
    is_failed_request,
    words,
    gaps,
  }
}

// The template as a shape, with `shape.blank` for each part that changes.
pub fn Template.text(self) -> Text {
  var text = copy @gaps[0]
  for at, word in @words { text.add("{word}{@gaps[at + 1]}") }
  text
}

// Whether this can stand for all the lines that `other` does. It has only words that they have, in
// their order, and by the type's claim those are most of each line's words. It has their levels and
// color, and is a failed request just if they are.
pub spec fn Template.covers(self, other: Template) -> Bool {
  is_subsequence(@words, other.words)
    and @levels == other.levels
    and @is_failed_request == other.is_failed_request
    and @urgency == other.urgency
    and @longest >= other.longest
}

// Whether `words` is what's left of `all` when some are taken out.
spec fn is_subsequence(words: [Text], all: [Text]) -> Bool {
  word = words.last() else return true
  last = all.last() else return false
  rest = all[..all.size - 1]
  (word == last and is_subsequence(words[..words.size - 1], rest)) or is_subsequence(words, rest)
}

// Whether it has all of these words, in their order.
pub fn Template.has_in_order(self, wanted: [Text]) -> Bool {
  var found = 0
  for word in @words {
    if found < wanted.size and wanted[found] == word { found += 1 }
  }

  found == wanted.size
}

// Returns the template that covers both, or none if that wouldn't keep most of their words.
pub fn Template.fold(self, other: Template) -> Template? {
  claim if result is some(both) { both.covers(self) and both.covers(other) }
  claim if result is some(both) { both.longest == max(@longest, other.longest) }

  longest = max(@longest, other.longest)
  needed = words_to_keep(longest)
  if @levels != other.levels or @urgency != other.urgency { return none }
  if @is_failed_request != other.is_failed_request { return none }
  if min(@words.size, other.words.size) < needed { return none }
  pairs = shared_words(@words, other.words)
  if pairs.size < needed { return none }

  var gaps = List<Text>(), from = (0, 0)
  for (mine, theirs) in pairs + [(@words.size, other.words.size)] {
    is_first = gaps.is_empty()
    is_last = gaps.size == pairs.size
    gaps.push(fold_gaps(@gaps[from.0..mine + 1], other.gaps[from.1..theirs + 1], is_first, is_last))
    from = (mine + 1, theirs + 1)
  }

  Template {
    words: pairs.map(pair => copy @words[pair.0]),
    longest,
    levels: @levels,
    is_failed_request: @is_failed_request,
    urgency: @urgency,
    gaps,
  }
}

// Whether a fold that gave `both` kept two thirds of the words of the side that has fewer. If it
// didn't, they may well be two different messages behind one prefix.
pub fn Template.is_close(self, other: Template, both: Template) -> Bool {
  3 * both.words.size >= 2 * min(@words.size, other.words.size)
}

// The fewest words that are most of this many.
pub fn words_to_keep(word_count: Size) -> Size {
  if word_count == 0 { 0 } else { word_count / 2 + 1 }
}

// Returns the positions in `a` and `b` of as many words as they share in the same order.
fn shared_words(a: [Text], b: [Text]) -> List<(Size, Size)> {
  claim result.size <= a.size and result.size <= b.size
  claim every pair in result {
    pair.0 < a.size and pair.1 < b.size and a[pair.0] == b[pair.1]
  }

  claim is_subsequence(words_at(a, result), a) and is_subsequence(words_at(a, result), b)

  most = most_shared_from(a, b)
  width = b.size + 1
  var pairs = List<(Size, Size)>(), i = 0, j = 0
  while i < a.size and j < b.size {
    invariant is_subsequence(words_at(a, pairs), a[..i])
    invariant is_subsequence(words_at(a, pairs), b[..j])

    if a[i] == b[j] {
      pairs.push((i, j))
      (i, j) = (i + 1, j + 1)
    } else if most[(i + 1) * width + j] >= most[i * width + j + 1] {
      i += 1
    } else {
      j += 1
    }
  }

  pairs
}

spec fn words_at(a: [Text], pairs: [(Size, Size)]) -> [Text] {
  pairs.map(pair => if pair.0 < a.size { a[pair.0] } else { "" })
}

// A table whose row i and column j say how many words `a[i..]` and `b[j..]` share in order.
fn most_shared_from(a: [Text], b: [Text]) -> List<u32> {
  width = b.size + 1
  var most = List.filled((a.size + 1) * width, u32(0))
  for i in reverse 0..a.size {
    for j in reverse 0..b.size {
      at = i * width + j
      most[at] = if a[i] == b[j] {
        most[at + width + 1] + 1
      } else {
        max(most[at + width], most[at + 1])
      }
    }
  }

  most
}

// Folds what lies between two shared words. Each side is its gaps there, so it has more than one if
// it has words that aren't shared. The punctuation that both begin and end with is kept.
fn fold_gaps(a: [Text], b: [Text], is_first: Bool, is_last: Bool) -> Text {
  if a.size == 1 and a == b { return a[0] }

  var gap = common_start(a[0], b[0])
  if gap.is_empty() and not is_first and (a[0].starts_with(" ") or b[0].starts_with(" ")) {
    gap.push(' ')
  }

  shape.add_blank(edit gap)
  (a_end, b_end) = (a[a.size - 1], b[b.size - 1])
  ending = common_end(a_end, b_end)
  for byte in ending.bytes {
    if byte == shape.blank { shape.add_blank(edit gap) } else { gap.push(byte) }
  }

  if ending.is_empty() and not is_last and (a_end.ends_with(" ") or b_end.ends_with(" ")) {
    gap.push(' ')
  }

  gap
}

// Gaps are ASCII, so these can't cut a character in two.
fn common_start(a: Str, b: Str) -> Text {
  var size = 0
  while size < min(a.size, b.size) and a[size] == b[size] { size += 1 }
  a[..size]
}

fn common_end(a: Str, b: Str) -> Text {
  var size = 0
  while size < min(a.size, b.size) and a[a.size - 1 - size] == b[b.size - 1 - size] { size += 1 }
  a[a.size - size..]
}
