// Reads what reporters jot down:
//     08:15 M6 north J14-J16 25min overturned lorry
//     08:20 M6 north J15 closed
//     08:30 M6 north J15 open 10min
//     08:40 M6 north J15-J16 clear
import ./note_time { StationClock }
import ./reports { Blockage, Cause, Condition, Minutes, Report, Slowdown }
import ./roads { Carriageway, Direction, Junction, Road, Stretch }

const max_text_chars = 200

pub data Note { carriageway: Carriageway, report: Report }
pub data InvalidNote { message: Text }

// These are the only texts that reach the feed. A clear publishes none.
pub spec fn Note.is_short_enough(self) -> Bool {
  blockage = @report.condition.blockage() else return true
  @carriageway.road.text().char_count() <= 200 and (blockage.cause else "").char_count() <= 200
}

// A note in a file needs its time and date, or it would pass for new however late it arrived.
pub fn parse(line: Str, clock: StationClock) -> Note {
  words = words_of(line)
  time_word = words.first() else fail InvalidNote { message: "the note is empty" }
  at = clock.read_dated(time_word) catch problem { fail InvalidNote { message: problem.message } }
  parse_sighting(words[1..], at)
}

// A note that is typed as the call comes in may leave out its date, or its time too.
pub fn parse_live(line: Str, clock: StationClock) -> Note {
  words = words_of(line)
  if words.first()?.get(0) is not some('0'..='9') { return parse_sighting(words, clock.now) }
  at = clock.read(words[0]) catch problem { fail InvalidNote { message: problem.message } }
  parse_sighting(words[1..], at)
}

pub fn is_comment(line: Str) -> Bool { line.starts_with("#") and not has_line_break(line) }

// What follows a line break is another note, and mustn't be taken for this one's cause.
fn words_of(line: Str) -> List<Str> {
  if has_line_break(line.trim()) {
    fail InvalidNote {
      message: "there's a line break in it; a file's lines must end in LF or CR LF",
    }
  }

  line.words().list()
}

pub fn has_line_break(text: Str) -> Bool {
  text.chars.any(char => char is '\n'..='\r' | '\u{85}' | '\u{2028}' | '\u{2029}')
}

fn parse_sighting(words: [Str], at: Moment) -> Note {
  claim if succeeds { result.is_short_enough() }

  // A road's name may have a direction in it, as in "Great North Road", so look for one that comes
  // just before junctions.
  for i in 1..words.size - 1 {
    direction = Direction.parse(words[i]) else continue
    stretch = parse_stretch(words[i + 1], direction) else continue
    road = Road.read(words[..i].join(" "))
      else fail InvalidNote { message: "the road's name has a control character in it" }
    condition = parse_condition(words[i + 2..])

    // The limit isn't in the types, since an older notebook may hold longer text, and has to open
    // and be cleared.
    if condition.blockage() is some(blockage) {
      check_length("the road's name", road.text())
      if blockage.cause is some(cause) { check_length("the cause", cause) }
    }

    return Note {
      carriageway: Carriageway { road, direction },
      report: Report { at, stretch, condition },
    }
  }

  fail InvalidNote { message: "expected a road, a direction and junctions, as in M6 north J14-J16" }
}

fn check_length(subject: Str, shown: Str) {
  if shown.char_count() > max_text_chars {
    fail InvalidNote { message: "{subject} is too long; the limit is {max_text_chars} characters" }
  }
}

// Returns none if the word isn't junctions.
fn parse_stretch(word: Str, direction: Direction) -> Stretch? {
  (first, second) = word.cut('-')
  start = try Junction.read(first)
  end = try Junction.read(second else first)

  // On a ring road, J30-J2 would otherwise be taken for nearly the whole ring.
  wraps = match direction {
    :clockwise => start.rank > end.rank
    :anticlockwise => start.rank < end.rank
    :north | :south | :east | :west => false
  }

  if wraps {
    fail InvalidNote {
      message: "junctions must rise clockwise and fall anticlockwise; "
        + "use two notes where the numbers start again",
    }
  }

  Stretch.between(start, end)
}

fn parse_condition(words: [Str]) -> Condition {
  first = words.first()?.lower_ascii()
  if first == "clear" {
    // "clear except lane 1" mustn't go out as an all-clear.
    if words.size > 1 {
      fail InvalidNote { message: "expected nothing after the word clear" }
    }

    return :clear
  }

  if first == "closed" { return :closed(parse_closure(words[1..])) }
  if first == "open" {
    slowdown = parse_slowdown(words[1..]) else fail InvalidNote {
      message: "expected a delay such as 25min after the word open; if there's none, write clear",
    }

    return :open(slowdown)
  }

  slowdown = parse_slowdown(words)
    else fail InvalidNote { message: "expected a delay such as 25min, or the word clear" }
  :blocked(slowdown)
}

fn parse_closure(words: [Str]) -> Blockage {
  if parse_slowdown(words) is some(seen) {
    return Blockage { delay_minutes: seen.delay_minutes, cause: seen.cause }
  }

  // "20mins" or "0min" mustn't go out as the cause.
  if words.first() is some(word) and (begins_with_digit(word) or ends_like_delay(word)) {
    fail InvalidNote {
      message: "expected a delay or a cause after the word closed; "
        + "write a delay such as 25min, or spell the number out",
    }
  }

  Blockage { delay_minutes: none, cause: parse_cause(words) }
}

// Returns none unless the words begin with a delay.
fn parse_slowdown(words: [Str]) -> Slowdown? {
  delay_minutes = try parse_delay(try words.first())
  Slowdown { delay_minutes, cause: parse_cause(words[1..]) }
}

fn parse_cause(words: [Str]) -> Cause? {
  if words.is_empty() { return none }
  Cause.of(words.join(" "))
    else fail InvalidNote { message: "the cause has a control character in it" }
}

fn parse_delay(word: Str) -> Minutes? {
  lower = word.lower_ascii()
  digits = try lower.strip_suffix("min")
  Minutes.of(try digits.parse_digits(10))
}

// Any number counts, whether it's a mistyped delay, as in "20mins", or not, as in "2 lorries".
fn begins_with_digit(word: Str) -> Bool { word.get(0) is some('0'..='9') }

// This catches a delay that has something before its number, as in "-5min" or "~20min".
fn ends_like_delay(word: Str) -> Bool {
  word.lower_ascii().bytes.strip_suffix("min")?.last() is some('0'..='9')
}
