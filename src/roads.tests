fn junction(text: Str) -> Junction { Junction.read(text) else panic("that's a junction") }

test "a road's name ignores case and spacing" {
  expect Road.read(" north  Circular") == Road { name: "NORTH CIRCULAR" }
  expect Road.read(each("", " ", "M6\u{1b}")) is none
}

test Direction.parse {
  "north"      => :north
  "Southbound" => :south
  "ACW"        => :anticlockwise
  "up"         => none
}

test "a lettered junction lies between its neighbours" {
  places = ["J9", "J10", "j10a", "J10Z", "J11"].map(text => junction(text).place())
  for i in 1..places.size { expect places[i - 1] + 1 < places[i] }
}

test "a junction reads back from its text" (original: Junction) {
  expect Junction.read("{original}") == original
}

test "other words aren't junctions" {
  expect Junction.read(each("", "J", "JA", "10", "J-1", "J1AB", "J1é", "J99999999999")) is none
}

test "a stretch is the same from either end" {
  expect "{Stretch.between(junction("J12"), junction("J9a"))}" == "J9A-J12"
  expect "{Stretch.between(junction("J9a"), junction("J12"))}" == "J9A-J12"
  expect "{Stretch.between(junction("J3"), junction("J3"))}" == "J3"
}

test "distance is between facing junction numbers, whatever their letters" {
  one = Stretch.between(junction("J5B"), junction("J9"))
  (from, to, distance) =
    each(("J1", "J3Z", 2), ("J1", "J5", 0), ("J6", "J7", 0), ("J9Z", "J20", 0), ("J10", "J20", 1))
  other = Stretch.between(junction(from), junction(to))
  expect one.distance_to(other) == distance and other.distance_to(one) == distance
}

// A saved name is put in capitals again as it's read, and mustn't become another road's.
test "a road's name reads back from its text, whatever letter it has" {
  for code in 0..0x20000 {
    letter = Char.of(u32(code)) else continue
    road = Road.read("A{letter}") else continue
    expect Road.read("{road}") == road
  }
}

test "names that differ only in spaces, unseen characters or how accents are typed are one road" {
  for code in 0..0x20000 {
    char = Char.of(u32(code)) else continue
    if char.is_unsafe_to_print() { continue }
    plain = if char.is_space() {
      " "
    } else if unicode.is_default_ignorable(char) {
      ""
    } else {
      unicode.nfd("{char}")
    }

    road = Road.read("{char}A{char}1 {char}")
    expect road is not none and road == Road.read("{plain}A{plain}1 {plain}")
  }
}
