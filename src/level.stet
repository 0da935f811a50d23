// Finds the log levels that a line names, so that an error can be kept apart from other lines.
// They also help to decide its color, by the rule in urgency.stet. This file knows the levels'
// names, and level_code.stet their letters, marks and numbers.
//
// It reads the line and not its shape, where `app.ERROR` is one word and `local0.err` is a blank.
import ./level_code

pub type Level = debug | info | warning | error

const name_bytes = ascii_set_where(c => c is 'a'..='z' | 'A'..='Z' | '0'..='9' | '_')

const longest_name = 9

// Returns the levels in the order that they're named. The line must have no color codes.
pub fn named_in(line: Str) -> List<Level> {
  if line.is_ascii() { levels_in(line) } else { levels_in(with_ascii_letters(line)) }
}

// Writes each Latin letter that isn't ASCII, and each combining accent, as an x, which is in no
// level. So every rule below takes it for a letter. Other scripts still end a word, since some have
// no spaces.
fn with_ascii_letters(line: Str) -> Text {
  var text = ""
  for char in line.chars {
    match char {
      'À'..='Ö' | 'Ø'..='ö' | 'ø'..='\u{24f}' | '\u{300}'..='\u{36f}' | '\u{1e00}'..='\u{1eff}' =>
        text.push('x')
      else => text.push_char(char)
    }
  }

  text
}

fn levels_in(line: [u8]) -> List<Level> {
  var levels = List<Level>()
  if level_code.of_header(line) is some(header) {
    add_words(edit levels, line, 0, header.at)
    levels.push(header.level)
    add_words(edit levels, line, header.at, line.size)
  } else {
    add_words(edit levels, line, 0, line.size)
  }

  levels
}

// Adds the level of each word that begins from the offset `from` until `to`.
fn add_words(edit levels: List<Level>, line: [u8], from: Size, to: Size) {
  require to <= line.size

  var start = from
  while start < to {
    end = line.skip(start, name_bytes)
    if end > start and of_word(line[..start], line[start..end], line[end..]) is some(level) {
      levels.push(level)
    }

    start = end + 1
  }
}

fn of_word(before: [u8], word: [u8], after: [u8]) -> Level? {
  if word[0].is_digit() { return level_code.of_number(before, word, after) }
  if word.size == 1 { return level_code.of_logcat(before, word[0], after) }
  if of_name(word) is some(level) {
    return if is_in_capitals(word) or not is_part_of_name(before, after) { level } else { none }
  }

  // JSON writes a tab or a line break as \t or \n, whose letter isn't part of the word after it.
  if before is [.., '\\'] and word[0] is 't' | 'n' { return of_name(word[1..]) }

  // LOG_ERR is a level, but TRACE_ID isn't.
  if word.cut_last('_') is (_, some(ending)) {
    return if is_in_capitals(ending) { of_name(ending) } else { none }
  }

  level_code.of_klog(word, after)
}

fn is_in_capitals(word: [u8]) -> Bool { word.all(byte => byte is 'A'..='Z') }

// These are the names of syslog and of the common logging libraries, some of which shorten them.
pub fn of_name(word: [u8]) -> Level? {
  // This runs for every word of every line, so it doesn't allocate.
  var lower = [u8(0); longest_name]
  if word.size > longest_name { return none }
  for at, byte in word { lower[at] = byte.lower_ascii() }
  match lower[..word.size] {
    "trace" | "trac" | "trce" | "trc" | "vrb" | "debug" | "debu" | "dbug" | "dbg" => :debug
    "info" | "inf" | "notice" => :info
    "warning" | "warn" | "wrn" => :warning
    "error" | "erro" | "eror" | "err" | "fail" | "severe" | "critical" | "crit" => :error
    "alert" | "emergency" | "emerg" | "fatal" | "fata" | "ftl" => :error
    "panic" | "dpanic" | "pani" | "pnc" => :error
    else => none
  }
}

// Whether the word between these only helps to name something, as in `error.log` or `user-info`.
// One that ends a dotted name doesn't, since that's how syslog writes a level, as in `daemon.err`.
fn is_part_of_name(before: [u8], after: [u8]) -> Bool {
  (before is [.., previous, '-' | '@' | '+'] and name_bytes.has(previous))
    or (after is ['.' | '-' | '@' | '+', next, ..] and name_bytes.has(next))
}
