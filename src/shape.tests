test "numbers, times and ids become blanks" {
  expect of("2027-01-06 12:00:01,123 INFO took 35ms") == "0 INFO took 0"
  expect of("GET /users/17/cart from 10.0.0.1:443") == "GET /users/0/cart from 0"
  expect of("job dead-beef-4a1c-face of ann@example.com.") == "job 0 of ann@example.com."
  expect of(`{"ms":12.5,"ok":true}`) == `{"ms":0,"ok":true}`
}

test "spacing doesn't change a shape" {
  expect of("\t a  \0b ") == "a b"
  expect of("  ") == ""
}

test "a number doesn't blank a sentence that has no spaces" {
  expect of("用户123登录失败") == "用户0登录失败"
  expect split("用户0登录失败").0 == ["用户", "登录失败"]
}

test "a shape is split at spaces and punctuation" {
  (words, gaps) = split("0 ERROR:db.pool:timeout after=0")
  expect words == ["ERROR", "db.pool", "timeout", "after"]
  expect gaps == ["0 ", ":", ":", " ", "=0"]
}

test "colors are removed, and a broken sequence loses no text" {
  expect without_colors("\x1b[1;31mERROR\x1b[0m full") == "ERROR full"
  expect without_colors("a\x1b[12é\x1b") == "a[12é"
}

type Code = color(u8) | full_color(u8) | reset | erase | character_set

fn Code.after_escape(self) -> Text {
  match self {
    :color(number) => "[1;{number}m"
    :full_color(number) => "[38:2::{number}:0:0m"
    :reset => "[m"
    :erase => "[K"
    :character_set => "(B"
  }
}

test "a line with color codes anywhere reads as it does without them" (parts: List<(Text, Code)>) {
  start = each("\x1b", `\u001b`, `\u001B`)
  var plain = "", colored = ""
  for (text, code) in parts {
    part = text.replace("\x1b", "").replace(`\u`, "")
    plain.add(part)
    colored.add(part + start + code.after_escape())
  }

  expect without_colors(colored) == plain
}

test "any line has a shape, whose parts join up again" (line: Text) {
  shape = of(without_colors(line))
  (words, gaps) = split(shape)
  var joined = copy gaps[0]
  for at, word in words { joined.add(word + gaps[at + 1]) }
  expect joined == shape
  expect words.all(word => not word.is_empty() and not word.bytes.any(byte => byte.is_digit()))
  expect gaps.all(gap => gap.is_ascii())
}
