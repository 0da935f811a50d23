// A line's shape: its words and punctuation, with a blank for each number, time or id.
//
// A word that has a digit in it nearly always changes from line to line, so it's blanked at once.
// That leaves no digits in a shape, which can therefore write its blanks as 0.

pub const blank = '0'

const escape: u8 = 0x1b

const word_bytes = ascii_set_where(c => c is 'a'..='z' | 'A'..='Z' | '0'..='9' | '_')

// These don't end a word that goes on after them, as in a host name, a UUID or an e-mail address.
const joiners = ascii_set(".-@+")

// Blanks with only these between them become one, so that a date and a time are a single blank.
const blank_joiners = ascii_set(" :/,.-+")

// Returns the shape of a line, with one space for each run of spaces or control characters.
pub fn of(line: Str) -> Text {
  var shape = "", at = 0
  while at < line.size {
    byte = line[at]
    if is_word_byte(byte) {
      end = word_end(line, at)
      word = line[at..end]
      if word.bytes.any(each => each.is_digit()) { add_blank(edit shape) } else { shape.add(word) }
      at = end
    } else {
      if ' ' < byte < 0x7f {
        shape.push(byte)
      } else if not shape.is_empty() and not shape.ends_with(" ") {
        shape.push(' ')
      }

      at += 1
    }
  }

  if shape.ends_with(" ") { shape.truncate(shape.size - 1) }
  shape
}

pub fn add_blank(edit shape: Text) {
  var end = shape.size
  while end > 0 and blank_joiners.has(shape[end - 1]) { end -= 1 }
  if end > 0 and shape[end - 1] == blank { shape.truncate(end) } else { shape.push(blank) }
}

// Takes a shape apart into its words and the gaps around them, of which there's one more.
pub fn split(shape: Str) -> (List<Text>, List<Text>) {
  claim result.1.size == result.0.size + 1

  var words = List<Text>(), gaps = List<Text>(), gap_start = 0, at = 0
  while at < shape.size {
    if is_word_byte(shape[at]) and shape[at] != blank {
      end = word_end(shape, at)
      gaps.push(shape[gap_start..at])
      words.push(shape[at..end])
      (gap_start, at) = (end, end)
    } else {
      at += 1
    }
  }

  gaps.push(shape[gap_start..])
  (words, gaps)
}

fn is_word_byte(byte: u8) -> Bool { byte >= 0x80 or word_bytes.has(byte) }

// A digit beside a letter that isn't ASCII ends a word, since some languages have no spaces, and
// one number would blank a whole sentence.
fn word_end(text: Str, start: Size) -> Size {
  var has_digit = false, has_wide = false, at = start
  while at < text.size {
    next = if joiners.has(text[at]) { at + 1 } else { at }
    if next == text.size or not is_word_byte(text[next]) { break }
    has_digit = has_digit or text[next].is_digit()
    has_wide = has_wide or text[next] >= 0x80
    if has_digit and has_wide { break }
    at = next + 1
  }

  at
}

// Removes the escape sequences that color a line, which would blank or spoil the word after them.
// A line that's wrapped in JSON, as Docker's are, has their first byte written out.
pub fn without_colors(line: Str) -> Text {
  if not line.has('\\') { return without_sequences(line) }
  without_sequences(line.replace(`\u001b`, "\x1b").replace(`\u001B`, "\x1b"))
}

// Removes only the sequences whose first byte isn't written out.
pub fn without_sequences(line: Str) -> Text {
  var plain = "", rest = line
  while rest.find(escape) is some(at) {
    plain.add(rest[..at])
    rest = rest[at + 1..]
    if rest.starts_with("[") {
      end = rest.bytes.skip(1, ascii_set("0123456789;:?"))
      if end < rest.size and rest[end].is_letter() { rest = rest[end + 1..] }
    } else {
      rest = rest.trim_prefix("(B")  // tput resets the character set along with the colors.
    }
  }

  plain.add(rest)
  plain
}
