// Names for where traffic is: a road, one direction of it, and a stretch between junctions.
import json { Json }
import unicode

// The name is in capitals with single spaces, so that "m6" and "M6" are the same road. So are
// names that differ only in characters that can't be seen, or in how an accent was typed.
pub type Road { name: Text }

pub Road is Ordered

pub Road is Shown {
  fn text(self) -> Text { @name }
}

pub Road is FromText {
  misfit = "must be a road's name"

  fn read(text: Str) -> Road? {
    seen =
      text.chars.filter(char => char.is_unsafe_to_print() or not unicode.is_default_ignorable(char))
    spaced = unicode.words(seen.map(char => "{char}").join("")).join(" ")
    name = unicode.nfc(unicode.upper(unicode.nfd(spaced)))
    if name.is_empty() or name.chars.any(char => char.is_unsafe_to_print()) { return none }
    Road { name }
  }
}

pub table Direction | short: Str | spoken: Str {
  north             | "nb"       | "northbound"
  south             | "sb"       | "southbound"
  east              | "eb"       | "eastbound"
  west              | "wb"       | "westbound"
  clockwise         | "cw"       | "clockwise"
  anticlockwise     | "acw"      | "anticlockwise"
}

pub Direction is Json

pub fn Direction.parse(word: Str) -> Direction? {
  lower = word.lower_ascii()
  for direction in Direction.all {
    if lower == direction.name or lower == direction.short or lower == direction.spoken {
      return direction
    }
  }

  none
}

// One direction of one road.
pub data Carriageway { road: Road, direction: Direction }

pub Carriageway is Json

pub Carriageway is Shown {
  fn text(self) -> Text { "{@road} {@direction.spoken}" }
}

// Each number has a rank for itself and for each letter, so that J10 < J10A < J10B < J11.
const ranks_per_number = 27
const max_rank = (1 << 32) * ranks_per_number - 1

type Rank = Int where 0 <= it <= max_rank
pub type Junction { pub readonly rank: Rank }

// A point along a carriageway. The even places are junctions, and the odd ones are the road between
// them, which can be blocked while the junction at its end is clear.
pub type Place = Int where 0 <= it <= 2 * max_rank

pub fn Junction.place(self) -> Place { 2 * @rank }

fn Junction.number(self) -> Int { @rank / ranks_per_number }

// The number and letter without the J, as in "10A".
pub fn Junction.label(self) -> Text {
  var label = "{@rank / ranks_per_number}"
  letter = @rank % ranks_per_number
  if letter > 0 { label.push('A' + u8(letter - 1)) }
  label
}

pub Junction is Shown {
  fn text(self) -> Text { "J{@label()}" }
}

pub Junction is FromText {
  misfit = "must be a junction, such as J10 or J10A"

  fn read(text: Str) -> Junction? {
    upper = text.upper_ascii()
    label = try upper.bytes.strip_prefix("J")
    last = try label.last()
    letter = if last is 'A'..='Z' { Int(last - 'A') + 1 } else { 0 }
    digits = if letter > 0 { label[..label.size - 1] } else { label }
    number = try u32.of(try digits.parse_digits(10))
    Junction { rank: Int(number) * ranks_per_number + letter }
  }
}

// The road from one junction to another, including both. They may be the same junction.
pub data Stretch { from: Junction, to: Junction }
  where from.rank <= to.rank, "must begin at its lower junction"

pub Stretch is Json

pub Stretch is Shown {
  fn text(self) -> Text {
    if @from == @to { "{@from}" } else { "{@from}-{@to}" }
  }
}

pub fn Stretch.covers(self, place: Int) -> Bool { @from.place() <= place <= @to.place() }

pub fn Stretch.contains(self, other: Stretch) -> Bool {
  @from.rank <= other.from.rank and other.to.rank <= @to.rank
}

pub fn Stretch.overlaps(self, other: Stretch) -> Bool {
  claim result == any place: Int { @covers(place) and other.covers(place) }

  @from.rank <= other.to.rank and other.from.rank <= @to.rank
}

pub fn Stretch.is_covered_by(self, parts: [Stretch]) -> Bool {
  claim result == every place: Int {
    if @covers(place) {
      any part in parts { part.covers(place) }
    }
  }

  var uncovered: Int = @from.place()
  in_order = parts.sorted_by(part => part.from.rank)
  for index, part in in_order {
    invariant uncovered >= @from.place()
    invariant every place in @from.place()..uncovered {
      any each in parts { each.covers(place) }
    }

    invariant every done in in_order[..index] { not done.covers(uncovered) }

    if part.covers(uncovered) { uncovered = part.to.place() + 1 }
  }

  uncovered > @to.place()
}

// The difference between their facing junctions' numbers, ignoring letters, or 0 if they overlap.
pub fn Stretch.distance_to(self, other: Stretch) -> Int {
  max(max(other.from.number() - @to.number(), @from.number() - other.to.number()), 0)
}

// Returns the shortest stretch that contains both.
pub fn Stretch.spanning(self, other: Stretch) -> Stretch {
  Stretch {
    from: Junction { rank: min(@from.rank, other.from.rank) },
    to: Junction { rank: max(@to.rank, other.to.rank) },
  }
}

pub fn Stretch.between(one: Junction, other: Junction) -> Stretch {
  if one.rank <= other.rank {
    Stretch { from: one, to: other }
  } else {
    Stretch { from: other, to: one }
  }
}

// Returns the shortest stretch that covers both places.
pub fn Stretch.around(first: Place, last: Place) -> Stretch {
  require first <= last
  claim first - 1 <= result.from.place() <= first and last <= result.to.place() <= last + 1

  Stretch { from: Junction { rank: first / 2 }, to: Junction { rank: (last + 1) / 2 } }
}
