// Tells a failed request by the status in an access log's line.

// The status comes after the quoted request, as in `"GET / HTTP/1.1" 503 512`. The line must have
// no color codes. `is_cut` says that it's only the start of a longer one.
pub fn is_failed_request(line: [u8], is_cut: Bool = false) -> Bool {
  var rest = line
  while rest.cut_bytes("HTTP/") is (_, some(after)) {
    match from_status(after) {
      some(['5', '0'..='9', '0'..='9', ' ', ..]) => return true
      some(['5', '0'..='9', '0'..='9']) => return not is_cut  // The number may go on after a cut.
      else => rest = after
    }
  }

  false
}

// Takes what follows `HTTP/`, and skips to the status. JSON puts a backslash before the quote.
fn from_status(text: [u8]) -> [u8]? {
  version_end = text.skip(0, ascii_set("0123456789."))
  if version_end == 0 { return none }
  rest = text[version_end..]
  rest.strip_prefix(`" `) else rest.strip_prefix(`\" `)
}
