// Reads the time on a note. A wrong guess could let an old note overrule a newer one, so a time
// that is in doubt is refused.
import time
import zone

pub data StationClock { now: Moment, zone: zone.Zone }

pub table TimeProblem | message: Str {
  malformed           | "expected a time first, such as 08:15 or 2027-03-01T08:15"
  undated             | "a time in a file needs its date, as in 2027-03-01T08:15"
  future              | "that time hasn't come yet; give the date if it was over 12 hours ago"
  skipped             | "the clocks went forward over that time"
  repeated            | "that time came twice; give its offset, as in 2027-10-31T01:30:00+01:00"
}

// Takes 08:15 or 2027-03-01T08:15 in the station's zone, or an RFC 3339 timestamp.
pub fn StationClock.read(self, word: Str) -> Moment {
  // A note from the future would overrule every true one until then.
  claim if succeeds { result <= @now }

  // RFC 3339 allows a space for the T, but in a note that would be two words.
  if word.has(' ') { fail TimeProblem.malformed }

  at = time.parse(word) else @resolve(@wall_time(word) else fail TimeProblem.malformed)
  if at > @now { fail TimeProblem.future }
  at
}

// The same, for a time that may have been written on any earlier day.
pub fn StationClock.read_dated(self, word: Str) -> Moment {
  if hour_and_minute(word) is not none { fail TimeProblem.undated }
  @read(word)
}

fn StationClock.wall_time(self, word: Str) -> zone.LocalTime? {
  if word.cut('T') is (date, some(clock)) {
    return zone.LocalTime { date: try time.Date.parse(date), time: try hour_and_minute(clock) }
  }

  // The nearest such time is meant, so 23:58 is yesterday's just after midnight. But 09:30 at 09:00
  // is a slip, and not a note from yesterday.
  given = try hour_and_minute(word)
  today = @zone.to_local(@now)
  ahead = Duration.from_ms(given.ms_since_midnight() - today.time.ms_since_midnight())
  days = if ahead >= 12h { -1 } else if ahead < -12h { 1 } else { 0 }
  zone.LocalTime { date: try today.date.plus_days(days), time: given }
}

fn hour_and_minute(text: Str) -> time.TimeOfDay? {
  (hour, some(minute)) = text.cut(':') else return none
  if hour.size > 2 or minute.size != 2 { return none }
  time.TimeOfDay.of(try hour.parse_digits(10), try minute.parse_digits(10), 0)
}

fn StationClock.resolve(self, wall: zone.LocalTime) -> Moment {
  match @zone.to_moment(wall) {
    :unique(at) => at
    :ambiguous(first, second) if second > @now => first
    :ambiguous(_, _) => fail TimeProblem.repeated
    :skipped(_, _) => fail TimeProblem.skipped
  }
}
