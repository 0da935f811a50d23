test "the usual names of each level are known, in any case" {
  (level, names) = each(
    (Level.debug, "trace trac trce trc vrb debug debu dbug dbg"),
    (Level.info, "info inf notice"),
    (Level.warning, "warning warn wrn"),
    (Level.error, "emerg emergency alert crit critical err error erro eror fail severe"),
    (Level.error, "fatal fata ftl panic dpanic pani pnc"),
  )
  for name in names.words() {
    expect named_in(name) == [level] and named_in(name.upper_ascii()) == [level]
  }
}

test named_in {
  "[2027-01-06 12:00:01] production.ERROR: disk is gone" => [:error]
  "Jan 6 12:00:01 host local0.err disk is gone" => [:error]
  "2027-01-06 12:00:01,123-ERROR-disk is gone" => [:error]
  "❌Error：磁盘已满"                        => [:error]
  `{"level":"warn","error":null}`            => [:warning, :error]
  "E0106 12:00:01.123456 1 disk.go:17] disk is gone" => [:error]
  "F0106 23:00:01.123456 1 disk.go:17] disk is gone" => [:error]
  "W0106 12:00:01.123456 1 disk.go:17] disk is slow" => [:warning]
  "I0106 09:00:01.123456 1 disk.go:17] disk is fine" => [:info]
  "user-info wrote error.log for info@example.com" => []
  "terror error_count=0 errors=0 part E1234 is in stock" => []
  "TRACE_ID=7 last_error LOG_ ERROR_COUNT=0" => []
  `C:\trace C:\temp \n`                      => [:debug]
  "I/O: 3 reads, I/O error"                  => [:error]
  "E/mail was sent at 12:00 I said: 72 F today: <3>" => []
  `{"level":400,"sea_level":50,"level":99999999999999999999}` => []
  ""                                         => []
}

table Severity | level: Level | word: Str | letter: Str | pino: Int | syslog: Int {
  debug        | :debug       | "DEBUG"   | "D"         | 20        | 7
  info         | :info        | "INFO"    | "I"         | 30        | 6
  warning      | :warning     | "WARNING" | "W"         | 40        | 4
  error        | :error       | "ERROR"   | "E"         | 50        | 3
  fatal        | :error       | "EMERG"   | "F"         | 60        | 0
}

test "a line has the level that it was logged at, in each format" (facility: u8, message: Text) {
  at = each(Severity.all)
  start = each(
    "12:00:01 {at.word} ",
    "12:00:01 LOG_{at.word} ",
    `{"log":"12:00:01\t` + at.word + `\t`,
    `{"log":"begun\n` + at.word + " ",
    `{"level":` + "{at.pino}" + `,"msg":"`,
    `{"version":"1.1", "level": ` + "{at.syslog}" + `, "short_message": "`,
    "<{facility % 24 * 8 + at.syslog}>Jan  6 12:00:01 host app: ",
    "{at.letter}/Disk    (  123): ",
    "01-06 12:00:01.123 {at.letter}/Disk.Queue(  123): ",
    "01-06 12:00:01.123   123   456 {at.letter} Disk    : ",
  )
  expect named_in(start + message).first() == some(at.level)
}

test "a level is found whatever text is around it" (before: Text, after: Text) {
  expect named_in("{before} Error {after}").has(:error)
}

const mongo_start = `{"t":{"$date":"2027-01-06T06:00:01.000+00:00"},`

test "a MongoDB line's first s is its level, and no other is" (message: Text) {
  (code, level) = each<(Str, Level?)>(
    ("F", :error),
    ("E", :error),
    ("W", :warning),
    ("I", :info),
    ("D", :debug),
    ("D1", :debug),
    ("D5", :debug),
    ("D0", none),
    ("D6", none),
    ("D12", none),
    ("V", none),
    ("e", none),
    ("E x", none),
    ("", none),
  )
  key = each(`"s":"`, ` "s" : "`, `"c":"s","x\"s":"E","s":"`)
  rest = key + code + `","attr":{"s":"W"},"msg":" ` + message
  expected: List<Level> = if level is some(known) { [known] } else { [] }
  expect named_in(mongo_start + rest) == expected + named_in(" {message}")
  expect named_in(each(`{"t":{"date":1},`, " {mongo_start}") + rest) == named_in(" {message}")
}

test "MongoDB's level keeps its place among the line's other levels" {
  expect named_in(mongo_start + `"c":"trace","s":"E","msg":"warn"}`) == [:debug, :error, :warning]
}

test "a Redis line's mark is its level, if all that's before it is Redis's" (
  process: u32,
  spoiled: u8,
  message: Text,
) {
  (mark, level) =
    each(("#", Level.warning), ("*", Level.info), ("-", Level.debug), (".", Level.debug))
  start = "{process}:{each("M", "S", "C", "X")} 06 Jan 2027 06:00:01.123 {mark} "
  expect named_in(start + message) == [level] + named_in(" {message}")

  at = spoiled % start.size
  expect named_in("{start[..at]}?{start[at + 1..]}") == []
  expect named_in("redis | {start}") == []
  expect named_in("{process}:Q 06 Jan 2027 06:00:01.123 {mark} ") == []
}

// Each edge of the ranges of letters, and some characters from well inside and outside of them.
const letters = "ÀÖØöøéłɏḀệỿ\u{300}\u{301}\u{36f}"
const others = "\u{80}\u{a0}«µ¿×÷ɐ\u{2ff}Ͱя\u{1dff}ἀ│数\u{fffd}❌𝐀"

type Piece = name(Severity) | lower_name(Severity) | mark(u8) | wide(u8)

test "wherever it is, a letter with an accent is like any letter, and the rest like a symbol" (
  pieces: List<Piece>,
) {
  marks = [" ", "-", ".", "_", "@", "+", `\t`, "7", `"level":3`, "<3>", "E/", ":"]
  wide = letters.char_list() + others.char_list()
  var line = "", in_ascii = ""
  for piece in pieces {
    text = match piece {
      :name(at) => copy at.word
      :lower_name(at) => at.word.lower_ascii()
      :mark(number) => copy marks[number % marks.size]
      :wide(number) => "{wide[number % wide.size]}"
    }

    line.add(text)
    in_ascii.add(if text.is_ascii() { text } else if letters.contains(text) { "q" } else { "~~" })
  }

  expect named_in(line) == named_in(in_ascii)
}

test "just the Latin letters and the combining accents go on with a word" {
  for code in 0x80..0x3000 {
    char = Char.of(u32(code)) else panic("the surrogates come later")
    is_letter = (0xc0 <= code <= 0x24f and code != 0xd7 and code != 0xf7)
      or 0x1e00 <= code <= 0x1eff
      or 0x300 <= code <= 0x36f
    for line in ["{char}error", "ERROR{char}", "{char}-error", "error.{char}"] {
      expect named_in(line).is_empty() == is_letter
    }
  }
}
