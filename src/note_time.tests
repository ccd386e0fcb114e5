fn utc(text: Str) -> Moment { time.parse("{text}:00Z") else panic("that's a time") }

fn london(now: Str) -> StationClock {
  rules = zone.parse_posix("GMT0BST,M3.5.0/1,M10.5.0") else panic("that's a zone")
  StationClock { now: utc(now), zone: rules }
}

test "a time is in the station's zone unless it has an offset" {
  word = each("08:15", "8:15", "2027-07-01T08:15", "2027-07-01T09:15:00+02:00")
  expect london("2027-07-01T08:00").read(word) == utc("2027-07-01T07:15")
}

test "a time without a date reaches back 12 hours, across midnight" {
  clock = london("2027-03-01T00:05")
  expect clock.read("00:05") == clock.now
  expect clock.read("23:58") == utc("2027-02-28T23:58")
  expect clock.read("12:05") == utc("2027-02-28T12:05")
  expect clock.read("12:04") fails :future
}

test "a time in the future is refused" {
  word = each("23:59", "00:01", "9999-12-31T08:00", "9999-12-31T08:00:00Z")
  expect london("2027-03-01T23:58").read(word) fails :future
}

test "a time that a clock change puts in doubt is refused" {
  expect london("2027-03-28T03:00").read("01:30") fails :skipped
  expect london("2027-10-31T00:45").read("01:30") == utc("2027-10-31T00:30")
  expect london("2027-10-31T01:45").read("01:30") fails :repeated
}

test "other words aren't times" {
  word = each("", "0815", "8:5", "24:00", "08:60", "-1:00", "2027-02-30T08:00", "M6")
  expect london("2027-03-01T09:00").read(word) fails :malformed
}
