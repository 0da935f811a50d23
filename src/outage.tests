// The logs that several tests share. Times are seconds after noon, when the program starts.
import time

pub const noon_ms = 1_799_236_800_000  // 12:00:00 UTC on 6 January 2027

pub fn at(text: Str) -> Moment { time.parse(text) else panic("it isn't a time") }

// The message with its time, so many times in each second from `from` until `to`.
pub fn flow(message: Str, from: Int, to: Int, rate: Int = 1) -> Text {
  var text = ""
  for second in from..to {
    written = "{Moment.from_ms(noon_ms) + second * 1s}".replace(".000", "")
    text.add("{written} {message}\n".repeat(rate))
  }

  text
}

// A service whose retries jump at 11:52, and whose errors begin at 11:53.
pub fn service_log(from: Int, to: Int) -> Text {
  var text = ""
  for second in from..to {
    retries = if second >= -480 { 8 } else if second % 5 == 0 { 1 } else { 0 }
    text.add(flow("INFO user ann logged in", second, second + 1, 20))
    text.add(flow("WARN retrying call to billing", second, second + 1, retries))
    if second >= -420 {
      text.add(flow("ERROR connection to db1 refused", second, second + 1, 2))
    }
  }

  text
}

// A line of an access log, without its line break.
pub fn request(status: Int, second: Int = -300) -> Text {
  written = "{Moment.from_ms(noon_ms) + second * 1s}"
  "10.1.2.3 - - [06/Jan/2027:{written[11..19]} +0000] "
    + "\"GET /api/orders/17 HTTP/1.1\" {status} 512 \"-\" \"curl/8.1\""
}
