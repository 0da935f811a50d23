// Finds the log levels that a line names, so that an error can be kept apart from other lines.
//
// It reads the line and not its shape, where `app.ERROR` is one word and `local0.err` is a blank.

pub type Level = debug | info | warning | error

const name_bytes = ascii_set_where(c => c is 'a'..='z' | 'A'..='Z' | '0'..='9' | '_')

const longest_name = 9

// Returns the levels in the order that they're named. The line must have no color codes.
pub fn named_in(line: Str) -> List<Level> {
  var levels = List<Level>(), start = 0
  while start < line.size {
    end = line.bytes.skip(start, name_bytes)
    if end > start {
      (before, word, after) = (line.bytes[..start], line.bytes[start..end], line.bytes[end..])
      if of_name(word) is some(level) {
        is_in_capitals = word.all(byte => byte is 'A'..='Z')
        if is_in_capitals or not is_part_of_name(before, after) { levels.push(level) }
      } else if of_klog_header(word, after) is some(level) {
        levels.push(level)
      }
    }

    start = end + 1
  }

  levels
}

// These are the names of syslog and of the common logging libraries, some of which shorten them.
fn of_name(word: [u8]) -> Level? {
  // This runs for every word of every line, so it doesn't allocate.
  var lower = [u8(0); longest_name]
  if word.size > longest_name or not word[0].is_letter() { return none }
  for at, byte in word { lower[at] = byte.lower_ascii() }
  match lower[..word.size] {
    "trace" | "trac" | "trce" | "trc" | "vrb" | "debug" | "debu" | "dbug" | "dbg" => :debug
    "info" | "inf" | "notice" => :info
    "warning" | "warn" | "wrn" => :warning
    "error" | "erro" | "eror" | "err" | "fail" | "severe" | "critical" | "crit" => :error
    "alert" | "emergency" | "emerg" | "fatal" | "fata" | "ftl" => :error
    "panic" | "dpanic" | "pani" | "pnc" => :error
    else => none
  }
}

// Whether the word between these only helps to name something, as in `error.log` or `user-info`.
// One that ends a dotted name doesn't, since that's how syslog writes a level, as in `daemon.err`.
fn is_part_of_name(before: [u8], after: [u8]) -> Bool {
  (before is [.., previous, '-' | '@' | '+'] and name_bytes.has(previous))
    or (after is ['.' | '-' | '@' | '+', next, ..] and name_bytes.has(next))
}

// Kubernetes and glog begin a line with a letter, the date and the time, as in `E0106 12:00:01`.
fn of_klog_header(word: [u8], after: [u8]) -> Level? {
  if word.size != 5 or not word[1..].all(byte => byte.is_digit()) { return none }
  if after is not [' ', '0'..='2', '0'..='9', ':', ..] { return none }
  match word[0] {
    'I' => :info
    'W' => :warning
    'E' | 'F' => :error
    else => none
  }
}
