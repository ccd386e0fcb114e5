import ./notes { Note }
import ./reports { Cause }
import ./roads { Direction }
import ./samples { Call, Few, blocked, carriageway, model_runs }

test "equal delays are in order of road, direction and junction" {
  in_order = [
    ("A1", Direction.west, 9),
    ("M6", :north, 2),
    ("M6", :north, 10),
    ("M6", :south, 1),
    ("M6", :east, 1),
  ]

  var notebook = Notebook.new()
  for (road, direction, junction) in each(in_order.reversed(), copy in_order[..]) {
    report = blocked(0, junction, junction, 5)
    notebook.add(Note { carriageway: carriageway(road, direction), report })
  }

  expect write(notebook, 5)[1..] == [
    "A1 westbound, delays of 5 minutes at junction 9.",
    "M6 northbound, delays of 5 minutes at junction 2.",
    "M6 northbound, delays of 5 minutes at junction 10.",
    "M6 southbound, delays of 5 minutes at junction 1.",
    "M6 eastbound, delays of 5 minutes at junction 1.",
  ]
}

// The sentences for one carriageway's queues that have this delay.
fn model_sentences(name: Str, calls: [Call], delay: Int) -> List<Text> {
  model_runs(calls).filter(run => run.delay == delay).map(run => {
    location = if run.from == run.to {
      "at junction {run.from}"
    } else {
      "between junctions {run.from} and {run.to}"
    }

    reason = if run.cause is some(cause) { ": {cause}" } else { "" }
    "{name}, delays of {delay} minutes {location}{reason}."
  })
}

test "matches a simple model" (north: List<Call>, south: List<Call>, extra: Few) {
  var notebook = Notebook.new()
  for (direction, calls) in [(Direction.south, south), (Direction.north, north)] {
    for call in calls {
      notebook.add(Note { carriageway: carriageway("M6", direction), report: call.report() })
    }
  }

  sentences = [40, 30, 20, 10].flat_map(
    delay => model_sentences("M6 northbound", north, delay)
      + model_sentences("M6 southbound", south, delay)
  )
  limit = 1 + extra
  var expected: List<Text> = ["Here's the latest on the roads."]
  expected.extend(sentences.first_items(limit))
  left_out = sentences.size - limit
  if left_out == 1 { expected.push("Elsewhere, we're following 1 other delay.") }
  if left_out > 1 {
    expected.push("Elsewhere, we're following {left_out} other delays.")
  }

  if sentences.is_empty() { expected = ["On the roads, no delays are being reported."] }
  expect write(notebook, limit) == expected
}

test "a cause that ends a sentence gets no second stop" {
  cause: Cause = each("fog.", "fog!", "fog?")
  var notebook = Notebook.new()
  notebook.add(Note { carriageway: carriageway("M6", :north), report: blocked(0, 1, 1, 5, cause) })
  expect write(notebook, 5)[1].ends_with(": {cause}")
}
