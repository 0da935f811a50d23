import ./outage { at }

fn zone_of(rule: Str) -> Zone { zone.parse_posix(rule) else panic("it isn't a zone") }

fn noon() -> Moment { at("2027-01-06T12:00:00Z") }

fn in_utc(line: Str) -> Moment? { first_in(line, Zone.new_utc(), noon()) }

const berlin = "CET-1CEST,M3.5.0,M10.5.0/3"

test "each form is read, with its fraction and its zone" {
  (start, fraction) = each(
    ("2027-01-06T11:55:00", 0s),
    ("2027-01-06 11:55:00,250", 250ms),
    ("2027/01/06 11:55:00", 0s),
    ("2027-01-06T11:55:00.123456789Z", 123_456us),
    ("2027-01-06T12:55:00.5+01:00", 500ms),
    ("2027-01-06T06:55:00-0500", 0s),
    ("2027-01-06T08:25:00-03:30", 0s),
    ("2027-01-06T11:55:00-12345", 0s),
    ("10.0.0.1 - - [06/Jan/2027:13:55:00 +0200]", 0s),
    ("[06/Jan/2027:11:55:00.123]", 123ms),
    ("7:M 06 Jan 2027 11:55:00.123 -", 123ms),
    ("Wed, 6 Jan 2027 12:55:00 +0100", 0s),
    ("Jan  6 11:55:00", 0s),
    ("<27>Jan 06 11:55:00", 0s),
    ("E0106 11:55:00.000123", 123us),
    ("\x1b[32mI0106 \x1b[2m11:55:00", 0s),
    (`{"ts":1799236500.25}`, 250ms),
    (`{"ts":1799236500,"n":1}`, 0s),
    (`{"time":1799236500250}`, 250ms),
    (`{"level": 30, "time": "1799236500"}`, 0s),
  )
  expect in_utc("{start} disk is on fire") == at("2027-01-06T11:55:00Z") + fraction
}

test "the first time counts, whatever its form, and an impossible one is passed over" {
  line = each(
    "2027-01-06T11:55:00Z expired=2020-01-01T00:00:00Z",
    `Jan  6 11:55:00 app: {"ts":1000000000} 2020-01-01T00:00:00Z`,
    `{"ts":1799236500,"due":"2020-01-01T00:00:00Z"}`,
    "0000-00-00 00:00:00 became 2027-01-06 11:55:00",
  )
  expect in_utc(line) == at("2027-01-06T11:55:00Z")
}

test "what only looks like a time is none" {
  line = each(
    "",
    "11:55:00",
    "2027-01-06",
    "2027-01-06 11:55",
    "2027-02-30 11:55:00",
    "2027-13-06 11:55:00",
    "2027-01-06 24:00:00",
    "2027-01-06 11:55:001",
    "12027-01-06 11:55:00",
    "2027-01/06 11:55:00",
    "2027-01-06T11:55:00+24:00",
    "2027-01-06T11:55:00+0160",
    "32 Jan 2027 11:55:00",
    "06/Jan 2027 11:55:00",
    "Feb 29 11:55:00",
    "DeJan  6 11:55:00",
    "E1306 11:55:00",
    "X0106 11:55:00",
    `{"ts":17992365002}`,
    `{"ts":1799236500250000}`,
    `{"uptime":1799236500}`,
    `{"msg":"ts",1799236500}`,
  )
  expect in_utc(line) is none
}

test "a time with no zone is local, and one with a zone isn't" {
  line = each(
    "2027-01-06 13:55:00",
    "06 Jan 2027 13:55:00",
    "Jan  6 13:55:00",
    "E0106 13:55:00",
    "2027-01-06 11:55:00Z",
    `"ts":1799236500`,
  )
  expect first_in(line, zone_of("EET-2"), noon()) == at("2027-01-06T11:55:00Z")
}

test "a date with no year is in the nearest" {
  (line, now, expected) = each(
    ("Dec 31 23:58:00", "2027-01-01T00:02:00Z", "2026-12-31T23:58:00Z"),
    ("I0101 00:02:00", "2026-12-31T23:58:00Z", "2027-01-01T00:02:00Z"),
    ("Feb 29 11:00:00", "2028-03-01T00:00:00Z", "2028-02-29T11:00:00Z"),
  )
  expect first_in(line, Zone.new_utc(), at(now)) == at(expected)
}

test "a log is followed through the hour that the clocks show twice" {
  local = zone_of(berlin)
  now = at(each("2027-10-31T00:50:00Z", "2027-10-31T01:40:00Z", "2027-10-31T09:00:00Z"))
  var moment = at("2027-10-30T23:50:00Z")
  while moment + 5m <= now {
    line = local.format("%Y-%m-%d %H:%M:%S", moment + 5m)
    expect first_in(line, local, now, moment) == moment + 5m
    moment += 5m
  }

  // A file's first line has only the clock to go by.
  expect first_in("Oct 31 02:10:00", local, at("2027-10-31T00:50:00Z"))
    == at("2027-10-31T00:10:00Z")
  expect first_in("Oct 31 02:10:00", local, at("2027-10-31T01:50:00Z"))
    == at("2027-10-31T01:10:00Z")
}

expect first_in("2027-03-28 02:30:00", zone_of(berlin), noon()) is none

type Ago = Int where 0 <= it <= 180 * 86_400

test "a time that the library has written is read back" (seconds: Ago) {
  moment = noon() - seconds * 1s
  local = zone_of(each("UTC0", "IST-5:30", "HST10"))
  form = each(
    "%Y-%m-%dT%H:%M:%S%z",
    "%Y/%m/%d %H:%M:%S",
    "%d/%b/%Y:%H:%M:%S %z",
    "%d %b %Y %H:%M:%S",
    "%b %e %H:%M:%S",
    "W%m%d %H:%M:%S",
    `"ts":%s`,
  )
  expect first_in("web1 [{local.format(form, moment)}] 17 done", local, noon()) == moment
}

test "a time that's cut off or damaged never causes a panic" (cut: u8, damage: Text) {
  line = each(
    "9999-12-31T23:59:59.999999999-23:59",
    "01/Jan/0000:00:00:00 +2359",
    "0000-01-01 00:00:00",
    "9999-12-31 23:59:59",
    "Dec 31 23:59:59,5",
    "F1231 23:59:59.5",
    `"time" : "9999999999999"`,
  )
  end = cut % (line.size + 1)
  for text in ["{line[..end]}{damage}", "{line[..end]}{damage}{line[end..]}"] {
    _ = first_in(text, zone_of(berlin), noon())
  }
}
