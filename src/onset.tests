import ./outage { at }

fn onset_of(text: Str, start: Str, rule: Str = "UTC0") -> Moment {
  local = zone.parse_posix(rule) else panic("it isn't a zone")
  Onset.new(When.read(text) else panic("it was refused"), at(start), local).moment
}

test "an onset is so long before the start, or the latest such time of day" {
  (text, expected) = each(
    ("10m", "2027-01-06T11:50:00Z"),
    ("600s", "2027-01-06T11:50:00Z"),
    ("11:50", "2027-01-06T11:50:00Z"),
    ("11:50:07", "2027-01-06T11:50:07Z"),
    ("0s", "2027-01-06T12:00:00Z"),
    ("12:00", "2027-01-06T12:00:00Z"),
    ("12:00:01", "2027-01-05T12:00:01Z"),
    ("13:00", "2027-01-05T13:00:00Z"),
    ("24h", "2027-01-05T12:00:00Z"),
    ("1440m", "2027-01-05T12:00:00Z"),
    ("86400s", "2027-01-05T12:00:00Z"),
  )
  expect onset_of(text, each("2027-01-06T12:00:00Z", "2027-01-06T12:00:00.999Z")) == at(expected)
}

test "anything else is refused" {
  text = each(
    "",
    "m",
    "10",
    "-5m",
    "+5m",
    "1.5h",
    "1h30m",
    "10ms",
    "1d",
    "10M",
    " 10m",
    "25h",
    "1441m",
    "86401s",
    "99999999999999999999h",
    "24:00",
    "9:30",
    "11:60",
    "11:50:60",
    "11:50:00.000",
    "11:50:00,5",
    "11:50:",
    "11:50Z",
  )
  expect When.read(text) is none
}

test "a time of day is local, also when the clocks change" {
  berlin = "CET-1CEST,M3.5.0,M10.5.0/3"
  expect onset_of("00:30", "2027-01-06T23:40:00Z", berlin) == at("2027-01-06T23:30:00Z")
  expect onset_of("02:30", "2027-10-31T01:10:00Z", berlin) == at("2027-10-31T00:30:00Z")
  expect onset_of("02:30", "2027-10-31T01:40:00Z", berlin) == at("2027-10-31T01:30:00Z")
  expect onset_of("02:30", "2027-03-28T10:00:00Z", berlin) == at("2027-03-27T01:30:00Z")
  expect onset_of("02:30", "2027-03-29T00:00:00Z", berlin) == at("2027-03-27T01:30:00Z")
}
