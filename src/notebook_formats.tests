import ./roads { Direction, Road }
import ./samples { blocked, cleared, stretch }

// One note that didn't read back would put the whole notebook out of reach.
test "whatever is noted reads back as it was saved" (entries: List<(Text, Direction, Report)>) {
  var notebook = Notebook.new()
  for (name, direction, report) in entries {
    road = Road.read(name) else continue
    notebook.add(Note { carriageway: Carriageway { road, direction }, report })
  }

  expect decode(json.encode(notebook)) == notebook
}

test "a notebook that was saved without trails begins them from its queues" {
  var notebook = decode(
    `{"pages":[[{"road":"M6","direction":"north"},[{"at":"1970-01-01T00:00:00Z",`
      + `"stretch":{"from":"J1","to":"J5"},"condition":{"blocked":{"delay_minutes":20}}}]]]}`
  )
  north = samples.carriageway("M6", :north)
  notebook.add(Note { carriageway: north, report: cleared(1, 2, 5) })
  expect notebook.trails_on(north) == [Trail { stretch: stretch(1, 2), ground: stretch(1, 5) }]
}

test "the last version's trails carry on, and new notes follow them in time order" {
  var notebook = decode(
    `{"stet_version":2,"pages":[[{"road":"M6","direction":"north"},[{"at":"1970-01-01T00:00:00Z",`
      + `"stretch":{"from":"J4","to":"J5"},"condition":{"blocked":{"delay_minutes":20}}}]]],`
      + `"trails":[[{"road":"M6","direction":"north"},`
      + `[{"stretch":{"from":"J4","to":"J5"},"ground":{"from":"J1","to":"J5"}}]]]}`
  )
  north = samples.carriageway("M6", :north)
  expect notebook.trails_on(north) == [Trail { stretch: stretch(4, 5), ground: stretch(1, 5) }]

  for report in [cleared(2, 4, 6), blocked(1, 5, 7, 20)] {
    notebook.add(Note { carriageway: north, report })
  }

  expect notebook.trails_on(north) == [Trail { stretch: stretch(6, 7), ground: stretch(1, 7) }]
}

test "pages that were saved under two spellings of a road are read as one" {
  saved = [("M6", cleared(1, 1, 2)), ("M6\u{a0}", blocked(0, 1, 3, 20))].map(
    ((name, report)) => `[{"road":"`
      + name
      + `","direction":"north"},[`
      + json.encode(report)
      + "]]"
  )
  notebook = decode(`{"pages":[` + saved.join(",") + "]\}")
  expect notebook.page(samples.carriageway("M6", :north))
    == [cleared(1, 1, 2), blocked(0, 1, 3, 20)]
}
