import zone
import ./samples { blocked, carriageway, cleared, closed, opened }

fn one_o_clock() -> StationClock {
  StationClock { now: Moment.epoch() + 1h, zone: zone.Zone.new_utc() }
}

fn parsed(line: Str) -> Note { parse_live(line, one_o_clock()) }

fn complaint(line: Str) -> Text {
  _ = parsed(line) catch e { return e.message }
  "accepted"
}

test "a blockage and an all-clear" {
  north = carriageway("M6", :north)
  expect parsed("00:15 M6 north J14-J16 25min Overturned  lorry")
    == Note { carriageway: north, report: blocked(15, 14, 16, 25, "Overturned lorry") }
  expect parsed(" 0:40\tm6 NB j16-j15 Clear")
    == Note { carriageway: north, report: cleared(40, 15, 16) }
}

test "a closure and a reopening" {
  for (ending, report) in [
    ("CLOSED", closed(15, 14, 16)),
    ("closed 20MIN", closed(15, 14, 16, 20)),
    ("closed 20min lorry fire", closed(15, 14, 16, 20, "lorry fire")),
    ("closed 20min 2 lorries", closed(15, 14, 16, 20, "2 lorries")),
    ("closed vermin", closed(15, 14, 16, cause: "vermin")),
    ("Open 5min", opened(15, 14, 16, 5)),
    ("open 5min debris", opened(15, 14, 16, 5, "debris")),
    ("20min closed", blocked(15, 14, 16, 20, "closed")),
  ] {
    expect parsed("00:15 M6 south J16-J14 {ending}").report == report
  }
}

test "a reopening needs a delay, and a closure's has to be a real one" {
  for rest in ["", "0min", "debris"] {
    expect complaint("M6 north J1 open {rest}").ends_with("write clear")
  }

  for delay in ["0min", "00MIN fire", "-5min", "99999999999999999999min", "2 lorries"] {
    expect complaint("M6 north J1 closed {delay}").starts_with("expected a delay")
  }

  expect complaint("M6 north J1 closed \u{1b}[2J").contains("control character")
}

test "a number after closed is the delay, or else the note is refused" (number: u16) {
  unit = each("min", "MIN", "", "m", "mins", "min,", " min", " hours", ".5min", "-30min")
  line = "M6 north J1 closed {number}{unit} crash"
  if number > 0 and "{unit} ".lower_ascii().starts_with("min ") {
    expect parsed(line).report.condition.blockage()?.delay_minutes == Int(number)
  } else {
    expect complaint(line).ends_with("write a delay such as 25min, or spell the number out")
  }
}

test "whatever follows a number after closed, it never begins the cause" (number: u16, typo: Text) {
  unit = each("", "min")
  note = parsed("M6 north J1 closed {number}{unit}{typo} crash") catch _ { return }
  expect note.report.condition.blockage()?.delay_minutes is not none
}

test "a road's name may have a direction in it" {
  expect parsed("00:15 Great North Road south J2 5min")
    == Note { carriageway: carriageway("Great North Road", :south), report: blocked(15, 2, 2, 5) }
}

test "only a live note may leave out its time" {
  expect parse_live("M6 north J1 5min", one_o_clock()).report == blocked(60, 1, 1, 5)
  expect parse_live("00:10 M6 north J1 5min", one_o_clock()).report == blocked(10, 1, 1, 5)
  expect parse_live("0010 M6 north J1 5min", one_o_clock()) fails InvalidNote { .. }
  expect parse("M6 north J1 5min", one_o_clock()) fails InvalidNote {
    message: "expected a time first, such as 08:15 or 2027-03-01T08:15",
  }
}

test "a line of a file means the same however late it's read" (late_minutes: u16) {
  time = each("", "0:15", "00:15", "23:00", "1970-01-01T00:15", "1970-01-01T00:15:00Z")
  line = "{time} M6 north J1 5min"
  at_once = parse(line, one_o_clock()) catch _ {
    expect not time.starts_with("1970")
    return
  }

  later = StationClock { ..one_o_clock(), now: one_o_clock().now + 1m * Int(late_minutes) }
  expect parse(line, later) == at_once
}

test "a stretch can't cross the start of a ring road's numbers" {
  expect complaint("00:15 M25 {each("cw J30-J2", "acw J2-J30")} 5min").contains("two notes")
  expect parsed("00:15 M25 {each("cw J2-J4", "acw J4-J2")} 5min").report == blocked(15, 2, 4, 5)
}

test "a note that is in doubt is refused" {
  for place in ["", "north J1", "M6 J1", "M6 north", "M6 north J1-", "M6 north J1-J2-J3"] {
    expect complaint("00:15 {place} 5min").starts_with("expected a road")
  }

  for delay in ["", "claer", "0min", "-5min", "25", "99999999999999999999min"] {
    expect complaint("00:15 M6 north J1 {delay}").starts_with("expected a delay")
  }

  expect complaint("00:15 M6 north J1 clear except lane 1").starts_with("expected nothing")
  expect complaint("00:15 M6 north J1 5min \u{1b}[2J").contains("control character")
  expect complaint("00:15 M6\u{1b} north J1 5min").contains("control character")
}

test "a blockage's road and cause are limited by their code points as they're shown" {
  (size, expected) = each((200, "accepted"), (201, "too long"))
  road = each("e\u{301}\u{200b}".repeat(size), "ß".repeat(99) + "a".repeat(size - 198))
  ending = each("5min", "closed", "closed 5min", "open 5min")
  expect complaint("{road} north J1 {ending}").contains(expected)
  expect complaint("{road} north J1 clear") == "accepted"

  cause = each("🚚".repeat(size), "a    " + "b".repeat(size - 2), "e" + "\u{301}".repeat(size - 1))
  expect complaint("M6 north J1 {ending} {cause}").contains(expected)
}

test "words on two lines are never one note" {
  words = "1970-01-01T00:15 Ring Road north J1 5min overturned lorry".words().list()
  at = each(1..words.size)
  line_break = each("\n", "\r", "\u{b}", "\u{c}", "\u{85}", "\u{2028}", "\u{2029}")
  text = words[..at].join(" ") + line_break + words[at..].join(" ")
  expect parse(text, one_o_clock()) fails InvalidNote { .. }
  expect parse_live(text, one_o_clock()) fails InvalidNote { .. }
}

test "a damaged note is read or refused, with no panic" (position: u8, typo: Char?) {
  var chars = "00:15 M6 north J14-J16A 25min crash".char_list()
  index = Int(position) % chars.size
  if typo is some(char) { chars[index] = char } else { chars.truncate(index) }
  expect not complaint(chars.map(char => "{char}").join("")).is_empty()
}
