import ./roads { Direction, Road }

// One note that didn't read back would put the whole notebook out of reach.
test "whatever is noted reads back as it was saved" (entries: List<(Text, Direction, Report)>) {
  var notebook = Notebook.new()
  for (name, direction, report) in entries {
    road = Road.read(name) else continue
    notebook.add(Note { carriageway: Carriageway { road, direction }, report })
  }

  expect decode(json.encode(notebook)) == notebook
}
