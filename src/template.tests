// Folds the lines in order, and returns the result with _ for each blank.
fn folded(lines: [Str]) -> Text? {
  var all = Template.of_line(lines[0])
  for line in lines[1..] { all = try all.fold(Template.of_line(line)) }
  all.text().replace("0", "_")
}

test "the words that change become blanks" {
  expect folded(["user ann logged in", "user bob logged in"]) == "user _ logged in"
  expect folded([`login user="ann" ok`, `login user="bob" ok`]) == `login user="_" ok`
  expect folded(["took 5 (ann) in all", "took 7 (bob) in all"]) == "took _ (_) in all"
}

test "lines of different lengths fold" {
  expect folded(["no account for Ann here", "no account for Bo de Wit here"])
    == "no account for _ here"
  expect folded(["job has ended", "job has ended early"]) == "job has ended _"
  expect folded(["job has ended", "ann's job has ended", "job has ended"]) == "_ job has ended"
}

test "lines that don't share most of their words, in order, stay apart" {
  expect folded(["cache hit", "cache miss"]) is none
  expect folded(["one two three", "three two one"]) is none
  expect folded(["job ended", "job ended with errors"]) is none
}

test "three words of five aren't close, until one side has a blank" {
  figs = Template.of_line("user ann bought figs today")
  rice = Template.of_line("user bob bought rice today")
  wider = figs.fold(Template.of_line("user ann bought nuts today")) else panic("they share four")
  expect figs.fold(rice) is some(both) and not figs.is_close(rice, both)
  expect wider.fold(rice) is some(all) and wider.is_close(rice, all)
}

test "a pattern can't wear away a word at a time" {
  expect folded(["a b c d e f", "a b c d e x", "a b c d x x"]) == "a b c d _"
  expect folded(["a b c d e f", "a b c d e x", "a b c d x x", "a b c x x x"]) is none
}

test "an error doesn't hide among other levels" {
  expect folded(["INFO payment for the order", "ERROR payment for the order"]) is none
  expect folded(["payment for the order", "payment for the order: fatal"]) is none
  expect folded([`error=null level=info at=pay`, `error=null level=error at=pay`]) is none
  expect folded(["WARN disk is slow", "warning disk is slow"]) == "_ disk is slow"
}

test "an error is kept apart however its level is written" {
  mark = each("EMERG", "alert:", "[FTL]", "app.ERROR:", "\x1b[31mERRO\x1b[0m", "E0106 12:00:01")
  other = each("", "INFO", "app.INFO:", "I0106 12:00:01")
  expect folded(["{mark} the disk on this host is gone", "{other} the disk on this host is fine"])
    is none
}

test "an error is kept apart behind tput's colors, or colors that are written out in JSON" {
  color = each("\x1b(B\x1b[m", `\u001b[31m`)
  expect folded([
    "12:00 {color}ERROR the disk on this host",
    "12:00 {color}INFO the disk on this host",
  ]) is none
}

test "an error is kept apart when its level is a number, a letter or part of a name" {
  (error, other) = each(
    (`{"level":50,`, `{"level":30,`),
    ("<3>", "<6>"),
    ("E/Disk( 12):", "I/Disk( 12):"),
    ("LOG_ERR", "LOG_INFO"),
    (`{"log":"12:00\tERROR\t`, `{"log":"12:00\tINFO\t`),
  )
  expect folded(["{error} the disk on this host is gone", "{other} the disk on this host is fine"])
    is none
}

test "a failed request folds with another, but not with one that only names an error" {
  failed = `"GET /api/orders HTTP/1.1" 503 12`
  colored = "\"\x1b[35mGET /api/orders HTTP/1.1\x1b[0m\" \x1b[91m500\x1b[0m 12"
  expect folded([failed, colored]) == `"GET /api/orders HTTP/_" _`
  expect folded([failed, `"GET /api/error HTTP/1.1" 200 12`]) is none
  expect folded([failed, `ERROR "GET /api/orders HTTP/1.1" 200 12`]) is none
}

test "JSON lines of one color fold just when they name the same levels" {
  rest = `,"msg":"the nightly export has ended"}`
  expect folded([`{"level":"info"` + rest, `{"severity":"info"` + rest]) is not none
  expect folded([`{"level":"info"` + rest, `{"level":"info","error":null` + rest]) is none
  expect folded([`{"level":"info"` + rest, `{"level":"debug"` + rest]) is none
}

test "lines without words fold only with each other" {
  expect folded(["", "12:00 17"]) == "_"
  expect folded(["", "word"]) is none
}

test "words after the 200th are a blank, but a level there still counts" {
  start = "word ".repeat(200)
  expect folded([start + "a ".repeat(900), start + "b ".repeat(900)]) == start + "_"
  expect folded([start + "info", start + "error"]) is none
}

// With so few words, generated lines often share some.
type Word = ann | bob | cat | dog

fn is_in_order(some_words: [Text], all_words: [Text]) -> Bool {
  var found = 0
  for word in all_words {
    if found < some_words.size and some_words[found] == word { found += 1 }
  }

  found == some_words.size
}

// Tries every selection of a's words.
fn slow_shared_count(a: [Text], b: [Text]) -> Int {
  var best = 0
  for chosen in 0..1 << a.size {
    var words = List<Text>()
    for at, word in a {
      if ((chosen >> at) & 1) == 1 { words.push(word) }
    }

    if is_in_order(words, b) { best = max(best, words.size) }
  }

  best
}

test "two lines fold just when they share enough words" (first: List<Word>, second: List<Word>) {
  a = first.first_items(8).map(word => "{word}")
  b = second.first_items(8).map(word => "{word}")
  count = slow_shared_count(a, b)
  is_alike = (a + b).is_empty() or 2 * count > max(a.size, b.size)

  (left, right) = (Template.of_line(a.join(" ")), Template.of_line(b.join(" ")))
  both = left.fold(right)
  expect (both is not none) == is_alike
  if both is some(found) {
    expect left.is_close(right, found) == (3 * count >= 2 * min(a.size, b.size))
    expect found.words.size == count and is_in_order(found.words, a) and is_in_order(found.words, b)
  }
}

test "any line folds with itself, and stays as it is" (line: Text) {
  alone = Template.of_line(line)
  expect alone.fold(alone) == some(alone)
}
