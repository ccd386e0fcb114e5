test "names are read as in notes, and blank lines and comments are skipped" {
  text = "\u{feff}# Ours\r\nm6\u{a0}\r\n\u{200b}\n \t\n  # M1\n great\tNorth  road\nM6"
  expect parse(text).map(road => "{road}") == ["M6", "GREAT NORTH ROAD"]
}

test "a list that names no road, or has a line that's no name, is refused" {
  text = each("", "# To be filled in\n\n", "M1\nM6\u{1b}", "M1\rM6\r", "M1\n# Ours\rM6")
  expect parse(text) fails RoadListError { .. }
}
