// Finds the time that's written in a line.
import time { Date, TimeOfDay }
import zone { LocalTime, Zone }
import ./shape

const digits = ascii_set("0123456789")

const months: [Str; 12] = [
  "Jan", "Feb", "Mar", "Apr", "May", "Jun", "Jul", "Aug", "Sep", "Oct", "Nov", "Dec",
]

// A time as it's written. `offset` is how far its zone is ahead of UTC, if it names one.
type Written { date: Date, time: TimeOfDay, fraction: Duration, offset: Duration? = none }

// Returns the first time in the line. `previous` is that of the line before it in its file.
pub fn first_in(line: Str, local: Zone, now: Moment, previous: Moment? = none) -> Moment? {
  plain = shape.without_colors(line)
  for at, byte in plain.bytes {
    (before, rest) = (plain.bytes[..at], plain.bytes[at..])
    if byte == '"' and of_json(rest) is some(moment) { return moment }

    written = match byte {
      '0'..='9' if before is not [.., '0'..='9'] => of_iso(rest) else of_day_first(rest)
      'A'..='Z' if before is not [.., '0'..='9' | 'A'..='Z' | 'a'..='z'] =>
        of_syslog(rest, now) else of_klog(rest, now)
      else => none
    }

    if written is some(found) and found.moment(local, now, previous else now) is some(moment) {
      return moment
    }
  }

  none
}

fn Written.moment(self, local: Zone, now: Moment, near: Moment) -> Moment? {
  if @offset is some(offset) { return @date.at(@time) + @fraction - offset }
  match local.to_moment(LocalTime { date: @date, time: @time }) {
    :unique(moment) => moment + @fraction
    :skipped(_, _) => none

    // When the clocks go back, a log goes through the same hour twice.
    :ambiguous(first, second) => {
      is_second = second <= now and (second - near).abs() < (first - near).abs()
      (if is_second { second } else { first }) + @fraction
    }
  }
}

// 2027-01-06T11:55:00.250+01:00
fn of_iso(text: [u8]) -> Written? {
  var cursor = Cursor { rest: text }
  year = try cursor.number(4, 4)
  separator = try cursor.one_of("-/")
  month = try cursor.number(2, 2)
  if cursor.one_of("-/") != separator { return none }
  day = try cursor.number(2, 2)
  _ = try cursor.one_of("T ")
  written = try cursor.time_on(try Date.of(year, month, day))
  if cursor.rest is ['Z', ..] { return Written { ..written, offset: 0s } }
  written.with_offset(cursor.rest)
}

// 06/Jan/2027:11:55:00 +0000, or 06 Jan 2027 11:55:00
fn of_day_first(text: [u8]) -> Written? {
  var cursor = Cursor { rest: text }
  day = try cursor.number(1, 2)
  separator = try cursor.one_of("/ ")
  month = try cursor.month_name()
  if cursor.one_of("/ ") != separator { return none }
  year = try cursor.number(4, 4)
  _ = try cursor.one_of(if separator == '/' { ":" } else { " " })
  written = try cursor.time_on(try Date.of(year, month, day))
  written.with_offset(cursor.rest.strip_prefix(" ") else return written)
}

// Jan  6 11:55:00
fn of_syslog(text: [u8], now: Moment) -> Written? {
  var cursor = Cursor { rest: text }
  month = try cursor.month_name()
  _ = try cursor.one_of(" ")
  _ = cursor.one_of(" ")
  day = try cursor.number(1, 2)
  _ = try cursor.one_of(" ")
  cursor.time_on(try in_nearest_year(month, day, now))
}

// E0106 11:55:00
fn of_klog(text: [u8], now: Moment) -> Written? {
  var cursor = Cursor { rest: text }
  _ = try cursor.one_of("IWEF")
  month_and_day = try cursor.number(4, 4)
  _ = try cursor.one_of(" ")
  cursor.time_on(try in_nearest_year(month_and_day / 100, month_and_day % 100, now))
}

// "ts":1799236500.25, or "time":1799236500250
fn of_json(text: [u8]) -> Moment? {
  key_end = try (text.strip_prefix(`"ts"`) else text.strip_prefix(`"time"`))
  var cursor = Cursor { rest: (try key_end.trim_start().strip_prefix(":")).trim_start() }
  _ = cursor.one_of(`"`)
  if cursor.number(13, 13) is some(ms) { return Moment.from_ms(ms) }
  seconds = try cursor.number(10, 10)
  Moment.from_seconds(seconds) + cursor.fraction(".")
}

// The year is chosen first, so that 29 February is no date unless the nearest year has one.
fn in_nearest_year(month: Int, day: Int, now: Moment) -> Date? {
  today = time.date(now)
  firsts = [-1, 0, 1].filter_map(years => Date.of(today.year + years, month, 1))
  nearest = try firsts.min_by(first => (time.days_between(today, first) + day - 1).abs())
  Date.of(nearest.year, month, day)
}

// Adds the zone that `text` begins with, if it begins with +01:00 or +0100, or with a minus.
fn Written.with_offset(self, text: [u8]) -> Written? {
  var cursor = Cursor { rest: text }
  sign = cursor.one_of("+-") else return self
  (hours, minutes) = cursor.hours_and_minutes() else return self
  if hours > 23 or minutes > 59 { return none }
  offset = hours * 1h + minutes * 1m
  Written { ..self, offset: if sign == '-' { -offset } else { offset } }
}

// The part of a line that's still to be read.
type Cursor { rest: [u8] }

fn Cursor.hours_and_minutes(edit self) -> (Int, Int)? {
  if @number(4, 4) is some(both) { return (both / 100, both % 100) }
  hours = try @number(2, 2)
  _ = try @one_of(":")
  (hours, try @number(2, 2))
}

fn Cursor.time_on(edit self, date: Date) -> Written? {
  hour = try @number(2, 2)
  _ = try @one_of(":")
  minute = try @number(2, 2)
  _ = try @one_of(":")
  second = try @number(2, 2)
  Written { date, time: try TimeOfDay.of(hour, minute, second), fraction: @fraction(".,") }
}

// Reads the fraction of a second, if there is one, to the microsecond.
fn Cursor.fraction(edit self, points: [u8]) -> Duration {
  if not (@rest is [point, '0'..='9', ..] and points.has(point)) { return 0s }
  end = @rest.skip(1, digits)
  var total = 0s, unit = 1s
  for digit in @rest[1..end].first_items(6) {
    unit = unit / 10
    total += unit * Int(digit - '0')
  }

  @rest = @rest[end..]
  total
}

fn Cursor.month_name(edit self) -> Int? {
  at = try months.find_where(name => @rest.starts_with(name))
  @rest = @rest[3..]
  at + 1
}

// Reads a whole run of digits, or nothing if it's shorter or longer than this.
fn Cursor.number(edit self, fewest: Size, most: Size) -> Int? {
  end = @rest.skip(0, digits)
  if not fewest <= end <= most { return none }
  value = @rest[..end].parse_digits(10)
  @rest = @rest[end..]
  value
}

fn Cursor.one_of(edit self, choices: [u8]) -> u8? {
  byte = try @rest.first()
  if not choices.has(byte) { return none }
  @rest = @rest[1..]
  byte
}
