// The levels that some programs write as a letter, a mark or a number, and not by name. A function
// that takes a `word` also takes the text `before` or `after` it in its line.
import ./json_key
import ./level { Level }

// The level of a line that begins as Redis's or MongoDB's do. Among the line's other levels, it
// comes after those of the words before the offset `at`.
pub data Header { level: Level, at: Size }

pub fn of_header(line: [u8]) -> Header? {
  if of_redis(line) is some(level) { Header { level, at: 0 } } else { of_mongo(line) }
}

// Redis begins a line with its process, its role, the date, the time and a mark, as in
// `7:M 06 Jan 2027 06:00:01.123 # `.
fn of_redis(line: [u8]) -> Level? {
  process_end = line.skip(0, ascii_set("0123456789"))
  if process_end == 0 or line[process_end..] is not [':', 'M' | 'S' | 'C' | 'X', ..] { return none }
  match try after_redis_time(line[process_end + 2..]) {
    ['#', ' ', ..] => :warning
    ['*', ' ', ..] => :info
    ['-' | '.', ' ', ..] => :debug
    else => none
  }
}

fn after_redis_time(text: [u8]) -> [u8]? {
  form = " 00 aaa 0000 00:00:00.000 "
  for at, wanted in form.bytes {
    byte = try text.get(at)
    fits = match wanted {
      '0' => byte.is_digit()
      'a' => byte.is_letter()
      else => byte == wanted
    }

    if not fits { return none }
  }

  text[form.size..]
}

// MongoDB's lines are JSON that begins with the date, and have the level under their first "s" key.
fn of_mongo(line: [u8]) -> Header? {
  value = try json_key.after_first(try line.strip_prefix(`{"t":{"$date":`), `"s"`)
  level: Level = match value {
    ['"', 'D', '"', ..] | ['"', 'D', '1'..='5', '"', ..] => :debug
    ['"', letter, '"', ..] => try of_letter(letter)
    else => return none
  }

  Header { level, at: line.size - value.size }
}

// Kubernetes and glog begin a line with a letter, the date and the time, as in `E0106 12:00:01`.
pub fn of_klog(word: [u8], after: [u8]) -> Level? {
  if word.size != 5 or not word[1..].all(byte => byte.is_digit()) { return none }
  if after is not [' ', '0'..='2', '0'..='9', ':', ..] { return none }
  of_letter(word[0])
}

// Android begins a line with `E/Tag:`, or with the date, the time, some numbers and `E Tag:`.
pub fn of_logcat(before: [u8], letter: u8, after: [u8]) -> Level? {
  is_dated = before is [_, _, '-', _, _, ' ', _, _, ':', ..]
    and before.skip(0, ascii_set("0123456789-:. ")) == before.size
  if not ((before.is_empty() or is_dated) and after is ['/', ..])
      and not (is_dated and after is [' ', ..]) {
    return none
  }

  // A tag has more than one letter, or `I/O:` would be a level.
  tag = after[1..try after.find_in(ascii_set(":("))].trim_end()
  if tag.size < 2 or tag.has(' ') { return none }
  if letter is 'V' | 'D' { :debug } else { of_letter(letter) }
}

fn of_letter(letter: u8) -> Level? {
  match letter {
    'I' => :info
    'W' => :warning
    'E' | 'F' => :error
    else => none
  }
}

// Syslog begins a line with a number such as `<27>`, whose last three bits are the severity. JSON
// logs have a severity as their "level", or else one of pino's and Bunyan's tens.
pub fn of_number(before: [u8], word: [u8], after: [u8]) -> Level? {
  if before is ['<'] and after is ['>', ..] { return of_severity((try word.parse_digits(10)) % 8) }
  if not json_key.is_at_value(before, `"level":`) { return none }
  match try word.parse_digits(10) {
    10 | 20 => :debug
    30 => :info
    40 => :warning
    50 | 60 => :error
    number => of_severity(number)
  }
}

table of_severity(severity: Int) -> Level? {
  0..=3  => :error
  4      => :warning
  5 or 6 => :info
  7      => :debug
  else   => none
}
