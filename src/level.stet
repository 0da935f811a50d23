// Finds the log levels that a line names, so that an error can be kept apart from other lines.
// They also help to decide its color, by the rule in urgency.stet.
//
// It reads the line and not its shape, where `app.ERROR` is one word and `local0.err` is a blank.
import ./json_key

pub type Level = debug | info | warning | error

const name_bytes = ascii_set_where(c => c is 'a'..='z' | 'A'..='Z' | '0'..='9' | '_')

const longest_name = 9

// Returns the levels in the order that they're named. The line must have no color codes.
pub fn named_in(line: Str) -> List<Level> {
  var levels = List<Level>()
  if line.is_ascii() {
    add_named(edit levels, line)
  } else {
    add_named(edit levels, with_ascii_letters(line))
  }

  levels
}

// Writes each Latin letter that isn't ASCII, and each combining accent, as an x, which is in no
// level. So every rule below takes it for a letter. Other scripts still end a word, since some have
// no spaces.
fn with_ascii_letters(line: Str) -> Text {
  var text = ""
  for char in line.chars {
    match char {
      'À'..='Ö' | 'Ø'..='ö' | 'ø'..='\u{24f}' | '\u{300}'..='\u{36f}' | '\u{1e00}'..='\u{1eff}' =>
        text.push('x')
      else => text.push_char(char)
    }
  }

  text
}

fn add_named(edit levels: List<Level>, line: Str) {
  var start = 0
  if of_redis_header(line.bytes) is some(level) { levels.push(level) }
  mongo_at = mongo_level_at(line.bytes)
  while start < line.size {
    end = line.bytes.skip(start, name_bytes)
    if end > start {
      (before, word, after) = (line.bytes[..start], line.bytes[start..end], line.bytes[end..])
      if mongo_at == start and of_mongo_code(word, after) is some(level) {
        levels.push(level)
      } else if of_word(before, word, after) is some(level) {
        levels.push(level)
      }
    }

    start = end + 1
  }
}

fn of_word(before: [u8], word: [u8], after: [u8]) -> Level? {
  if word[0].is_digit() { return of_number(before, word, after) }
  if word.size == 1 { return of_logcat_header(before, word[0], after) }
  if of_name(word) is some(level) {
    return if is_in_capitals(word) or not is_part_of_name(before, after) { level } else { none }
  }

  // JSON writes a tab or a line break as \t or \n, whose letter isn't part of the word after it.
  if before is [.., '\\'] and word[0] is 't' | 'n' { return of_name(word[1..]) }

  // LOG_ERR is a level, but TRACE_ID isn't.
  if word.cut_last('_') is (_, some(ending)) {
    return if is_in_capitals(ending) { of_name(ending) } else { none }
  }

  of_klog_header(word, after)
}

fn is_in_capitals(word: [u8]) -> Bool { word.all(byte => byte is 'A'..='Z') }

// These are the names of syslog and of the common logging libraries, some of which shorten them.
pub fn of_name(word: [u8]) -> Level? {
  // This runs for every word of every line, so it doesn't allocate.
  var lower = [u8(0); longest_name]
  if word.size > longest_name { return none }
  for at, byte in word { lower[at] = byte.lower_ascii() }
  match lower[..word.size] {
    "trace" | "trac" | "trce" | "trc" | "vrb" | "debug" | "debu" | "dbug" | "dbg" => :debug
    "info" | "inf" | "notice" => :info
    "warning" | "warn" | "wrn" => :warning
    "error" | "erro" | "eror" | "err" | "fail" | "severe" | "critical" | "crit" => :error
    "alert" | "emergency" | "emerg" | "fatal" | "fata" | "ftl" => :error
    "panic" | "dpanic" | "pani" | "pnc" => :error
    else => none
  }
}

// Whether the word between these only helps to name something, as in `error.log` or `user-info`.
// One that ends a dotted name doesn't, since that's how syslog writes a level, as in `daemon.err`.
fn is_part_of_name(before: [u8], after: [u8]) -> Bool {
  (before is [.., previous, '-' | '@' | '+'] and name_bytes.has(previous))
    or (after is ['.' | '-' | '@' | '+', next, ..] and name_bytes.has(next))
}

// Kubernetes and glog begin a line with a letter, the date and the time, as in `E0106 12:00:01`.
fn of_klog_header(word: [u8], after: [u8]) -> Level? {
  if word.size != 5 or not word[1..].all(byte => byte.is_digit()) { return none }
  if after is not [' ', '0'..='2', '0'..='9', ':', ..] { return none }
  of_letter(word[0])
}

// Android begins a line with `E/Tag:`, or with the date, the time, some numbers and `E Tag:`.
fn of_logcat_header(before: [u8], letter: u8, after: [u8]) -> Level? {
  is_dated = before is [_, _, '-', _, _, ' ', _, _, ':', ..]
    and before.skip(0, ascii_set("0123456789-:. ")) == before.size
  if not ((before.is_empty() or is_dated) and after is ['/', ..])
      and not (is_dated and after is [' ', ..]) {
    return none
  }

  // A tag has more than one letter, or `I/O:` would be a level.
  tag = after[1..try after.find_in(ascii_set(":("))].trim_end()
  if tag.size < 2 or tag.has(' ') { return none }
  if letter is 'V' | 'D' { :debug } else { of_letter(letter) }
}

// Redis begins a line with its process, its role, the date, the time and a mark, as in
// `7:M 06 Jan 2027 06:00:01.123 # `.
fn of_redis_header(line: [u8]) -> Level? {
  process_end = line.skip(0, ascii_set("0123456789"))
  if process_end == 0 or line[process_end..] is not [':', 'M' | 'S' | 'C' | 'X', ..] { return none }
  match try after_redis_time(line[process_end + 2..]) {
    ['#', ' ', ..] => :warning
    ['*', ' ', ..] => :info
    ['-' | '.', ' ', ..] => :debug
    else => none
  }
}

fn after_redis_time(text: [u8]) -> [u8]? {
  form = " 00 aaa 0000 00:00:00.000 "
  for at, wanted in form.bytes {
    byte = try text.get(at)
    fits = match wanted {
      '0' => byte.is_digit()
      'a' => byte.is_letter()
      else => byte == wanted
    }

    if not fits { return none }
  }

  text[form.size..]
}

// If it's one of MongoDB's lines, returns where the text under its first "s" key begins.
fn mongo_level_at(line: [u8]) -> Int? {
  value = try json_key.after_first(try line.strip_prefix(`{"t":{"$date":`), `"s"`)
  line.size - (try value.strip_prefix(`"`)).size
}

fn of_mongo_code(word: [u8], after: [u8]) -> Level? {
  if after is not ['"', ..] { return none }
  match word {
    ['D'] | ['D', '1'..='5'] => :debug
    [letter] => of_letter(letter)
    else => none
  }
}

fn of_letter(letter: u8) -> Level? {
  match letter {
    'I' => :info
    'W' => :warning
    'E' | 'F' => :error
    else => none
  }
}

// Syslog begins a line with a number such as `<27>`, whose last three bits are the severity. JSON
// logs have a severity as their "level", or else one of pino's and Bunyan's tens.
fn of_number(before: [u8], word: [u8], after: [u8]) -> Level? {
  if before is ['<'] and after is ['>', ..] { return of_severity((try word.parse_digits(10)) % 8) }
  if not json_key.is_at_value(before, `"level"`) { return none }
  match try word.parse_digits(10) {
    10 | 20 => :debug
    30 => :info
    40 => :warning
    50 | 60 => :error
    number => of_severity(number)
  }
}

table of_severity(severity: Int) -> Level? {
  0..=3  => :error
  4      => :warning
  5 or 6 => :info
  7      => :debug
  else   => none
}
