import ./notes { Note }
import ./reports { Cause, Report }
import ./roads { Direction }
import ./samples { Call, Few, Several, at_minute, blocked, carriageway, closed, notebook_of, on_m6 }
import ./slow_model { ModelQueue, model_queues }

test "equal delays are in order of road, direction and junction" {
  in_order = [
    ("A1", Direction.west, 9),
    ("M6", :north, 2),
    ("M6", :north, 10),
    ("M6", :south, 1),
    ("M6", :east, 1),
  ]

  notes = in_order.map(((road, direction, junction)) => Note {
    carriageway: carriageway(road, direction),
    report: blocked(0, junction, junction, 5),
  })

  notebook = notebook_of(each(notes.reversed(), copy notes))
  expect write(notebook, 5)[1..] == [
    "A1 westbound, delays of 5 minutes at junction 9.",
    "M6 northbound, delays of 5 minutes at junction 2.",
    "M6 northbound, delays of 5 minutes at junction 10.",
    "M6 southbound, delays of 5 minutes at junction 1.",
    "M6 eastbound, delays of 5 minutes at junction 1.",
  ]
}

fn model_location(from: Int, to: Int) -> Text {
  if from == to { "at junction {from}" } else { "between junctions {from} and {to}" }
}

// The sentences for one carriageway's queues that have this delay, with or without a closure.
fn model_sentences(name: Str, found: [ModelQueue], delay: Int, is_closed: Bool) -> List<Text> {
  found
    .filter(queue => queue.delay == delay and queue.closed.is_empty() != is_closed)
    .map(queue => {
      closure = "closed " + queue.closed.map(((from, to)) => model_location(from, to)).join(" and ")
      delays = "delays of {delay} minutes {model_location(queue.from, queue.to)}"
      news = if not is_closed {
        delays
      } else if delay == 0 {
        closure
      } else {
        "{closure}, with {delays}"
      }

      reason = if queue.cause is some(cause) { ": {cause}" } else { "" }
      "{name}, {news}{reason}."
    })
}

fn model_ranking(north: [ModelQueue], south: [ModelQueue], is_closed: Bool) -> List<Text> {
  [40, 30, 20, 10, 0].flat_map(
    delay => model_sentences("M6 northbound", north, delay, is_closed)
      + model_sentences("M6 southbound", south, delay, is_closed)
  )
}

test "matches a simple model" (north: List<Call>, south: List<Call>, extra: Few, cutoff: Several) {
  since: Int? = each(none, cutoff)
  notebook = notebook_of(
    south.map(call => on_m6(:south, call.report()))
      + north.map(call => on_m6(:north, call.report()))
  )

  (north_queues, south_queues) = (model_queues(north, since), model_queues(south, since))
  closures = model_ranking(north_queues, south_queues, true)
  sentences = closures + model_ranking(north_queues, south_queues, false)
  limit = 1 + extra
  places = max(limit, closures.size)
  var expected: List<Text> = ["Here's the latest on the roads."]
  expected.extend(sentences.first_items(places))
  left_out = sentences.size - places
  if left_out == 1 { expected.push("Elsewhere, we're following 1 other delay.") }
  if left_out > 1 {
    expected.push("Elsewhere, we're following {left_out} other delays.")
  }

  if since is some(minute) {
    if sentences.is_empty() {
      expected = ["On the roads, we have no recent reports of delays."]
    }

    expect write_recent(notebook, limit, at_minute(minute)) == expected
  } else {
    if sentences.is_empty() { expected = ["On the roads, no delays are being reported."] }
    expect write(notebook, limit) == expected
  }
}

test "a cause that ends a sentence gets no second stop" {
  cause: Cause = each("fog.", "fog!", "fog?")
  notebook = notebook_of([on_m6(:north, blocked(0, 1, 1, 5, cause))])
  expect write(notebook, 5)[1].ends_with(": {cause}")
}

fn read_out(reports: [Report], limit: ItemLimit) -> List<Text> {
  notebook = notebook_of(reports.map(report => on_m6(:south, report)))
  copy write(notebook, limit)[1..]
}

test "every closed part is named, and then any delay, with the whole incident's junctions" {
  parts: List<Report> = [closed(0, 14, 16, cause: "fire"), closed(0, 12, 12), closed(0, 17, 17)]
  expect read_out(parts[..1], 5) == ["M6 southbound, closed between junctions 14 and 16: fire."]
  expect read_out(parts + [blocked(1, 12, 18, 1)], 5) == [
    "M6 southbound, closed at junction 12 and between junctions 14 and 16 and at junction 17, "
      + "with delays of 1 minute between junctions 12 and 18: fire.",
  ]
}

test "closures are all read first, and other delays fill any places left" {
  reports = [blocked(0, 1, 1, 999), blocked(0, 2, 2, 9), closed(0, 3, 3), closed(0, 4, 4, 5)]
  closures: List<Text> = [
    "M6 southbound, closed at junction 4, with delays of 5 minutes at junction 4.",
    "M6 southbound, closed at junction 3.",
  ]
  expect read_out(reports, each(1, 2)) == closures + ["Elsewhere, we're following 2 other delays."]
  expect read_out(reports, 3)
    == closures + [
      "M6 southbound, delays of 999 minutes at junction 1.",
      "Elsewhere, we're following 1 other delay.",
    ]
}
