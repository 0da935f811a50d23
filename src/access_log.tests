import ./level

test "just the statuses from 500 to 599 are failures, and none is a level" {
  (quote, ending) = (each(`"`, `\"`), each("", " ", " 503"))
  for status in 0..6000 {
    line = "{quote}GET /a HTTP/1.1{quote} {status}{ending}"
    expect is_failed_request(line) == (500 <= status <= 599) and level.named_in(line) == []
  }
}

test "a status in any other form is no failure, and no level" {
  line = each(
    `HTTP/" 503`,
    `HTTP/1.x" 503`,
    `http/1.1" 503`,
    `HTTP/1.1 503`,
    `HTTP/1.1"503`,
    `HTTP/1.1"  503`,
    `HTTP/1.1\\" 503`,
    `HTTP/1.1" 0503`,
    `HTTP/1.1" 5xx`,
    `HTTP/1.1" 503,`,
    `HTTP/1.1" 503.5`,
    "HTTP/1.1\" 503\t12",
    "HTTP/",
  )
  expect not is_failed_request(line) and level.named_in(line) == []
}

test "a failed request is found, whatever is around it" (before: Text, after: Text) {
  start = each("", "WARN ", "7:M 06 Jan 2027 06:00:01.123 * ", "HTTP/", `HTTP/1.1" 200 `)
  expect is_failed_request("{start}{before}HTTP/1.1\" 503 {after}")
}
