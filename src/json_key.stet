// Three ways to find a key in a line of JSON, from the strictest to the loosest. Each takes the key
// with its quotes. Using one in place of another would change some lines' levels or colors.
//
//                  Used for          A nested key  Text before the object  Space before the colon
//   after_own      a level's name    is skipped    rules it out            is allowed
//   after_first    MongoDB's "s"     counts        is allowed              is allowed
//   is_at_value    a level's number  counts        is allowed              rules it out

// If the text begins with an object that has this key, returns it from the key's value on.
pub fn after_own(json: Str, key: Str) -> Str? {
  if not json.starts_with("\{") { return none }
  var depth = 1, at = 1
  while depth > 0 and at < json.size {
    var end = at + 1
    match json[at] {
      '{' | '[' => depth += 1
      '}' | ']' => depth -= 1
      '"' => {
        end = try string_end(json, at)
        if depth == 1
            and json[at..end] == key
            and json[end..].trim_start().strip_prefix(":") is some(value) {
          return value.trim_start()
        }
      }
      else => {}
    }

    at = end
  }

  none
}

// Takes the place of a string's opening quote, and returns the one after its closing quote.
fn string_end(json: Str, start: Size) -> Size? {
  var at = start + 1
  while json.get(at) is some(byte) {
    if byte == '"' { return at + 1 }
    at += if byte == '\\' { 2 } else { 1 }
  }

  none
}

// Returns the text from the value of the first such key on. It doesn't follow strings or nesting,
// and takes for a key whatever is between a `{` or a comma and a colon.
pub fn after_first(json: [u8], key: [u8]) -> [u8]? {
  var rest = json
  loop {
    (before, after) = rest.cut_bytes(key)
    rest = try after
    if before.trim_end() is [.., '{' | ','] and rest.trim_start().strip_prefix(":") is some(value) {
      return value.trim_start()
    }
  }
}

// Whether a value of this key comes next. It looks no further back than the key, so every such key
// counts, and not just the first.
pub fn is_at_value(before: [u8], key_and_colon: [u8]) -> Bool {
  before.trim_end().ends_with(key_and_colon)
}
