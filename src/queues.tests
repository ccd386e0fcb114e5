import ./reports { recent }
import ./samples { Call, Several, at_minute, blocked, cleared, closed, opened, recorded }
import ./slow_model { model_summaries }

fn described(reports: [Report]) -> List<Text> {
  find(reports).map(queue => {
    var summary = "{queue.run.stretch()}"
    for part in queue.closed_stretches() { summary.add(" closed {part}") }
    if queue.blockage.delay_minutes is some(minutes) { summary.add(" {minutes}") }
    if queue.blockage.cause is some(cause) { "{summary} {cause}" } else { summary }
  })
}

test "queues that overlap or meet are one, with the worst delay" {
  expect described([blocked(0, 1, 3, 10), blocked(1, each(2, 3), 5, 20)]) == ["J1-J5 20"]
}

test "queues with open road between them stay apart" {
  expect described([blocked(0, 4, 4, 10), blocked(0, 1, 3, 20)]) == ["J1-J3 20", "J4 10"]
}

test "a queue that clears in the middle splits" {
  expect described([blocked(0, 1, 6, 10), cleared(1, 3, 4)]) == ["J1-J3 10", "J4-J6 10"]
  expect described([blocked(0, 1, 6, 10), cleared(1, 3, 3)]) == ["J1-J3 10", "J3-J6 10"]
}

test "a queue that clears piece by piece leaves nothing behind" {
  expect described([blocked(0, 1, 6, 10), cleared(1, 1, 3), cleared(2, 3, 6)]).is_empty()
}

test "a queue takes its cause from the worse part, until that clears" {
  reports: List<Report> = [blocked(0, 1, 2, 10, "roadworks"), blocked(0, 2, 3, 30, "crash")]
  expect find(reports)[0].blockage == Blockage { delay_minutes: 30, cause: "crash" }
  expect find(reports + [blocked(1, 3, 4, 45)])[0].blockage
    == Blockage { delay_minutes: 45, cause: "crash" }
  expect find(reports + [cleared(1, 2, 3)])[0].blockage
    == Blockage { delay_minutes: 10, cause: "roadworks" }
}

test "closures and queues that meet are one, and closures that meet are one part" {
  reports = [closed(0, 5, 6), closed(1, 4, 5), blocked(2, 1, 4, 20), closed(0, 2, 2)]
  expect described(reports) == ["J1-J6 closed J2 closed J4-J6 20"]
}

test "opening one junction makes two closed parts" {
  expect described([closed(0, 14, 16), opened(1, 15, 15, 5)])
    == ["J14-J16 closed J14-J15 closed J15-J16 5"]
}

test "a queue takes its cause from its lowest closure that has one, until that's lifted" {
  reports: List<Report> = [
    closed(0, 1, 1),
    closed(0, 2, 2, cause: "fire"),
    closed(1, 3, 3, 60, "flood"),
    blocked(2, 1, 4, 90, "onlookers"),
  ]
  expect described(reports) == ["J1-J4 closed J1 closed J2 closed J3 90 fire"]
  expect described(reports + [opened(1, 2, 2, 5)]) == ["J1-J4 closed J1 closed J3 90 flood"]
  expect described(reports + [opened(1, 2, 3, 5)]) == ["J1-J4 closed J1 90 onlookers"]
}

test "matches a simple model" (calls: List<Call>) {
  expect described(calls.map(call => call.report())) == model_summaries(calls)
}

// ## Passing over stale reports

fn described_since(minute: Int, arrivals: [Report]) -> List<Text> {
  described(recent(recorded(arrivals), at_minute(minute)))
}

test "without its stale reports, a queue may break up, shrink, lose its cause or go" {
  reports = [blocked(3, 5, 6, 5), blocked(2, 1, 2, 20), blocked(1, 1, 6, 90, "crash")]
  expect described_since(1, reports) == ["J1-J6 90 crash"]
  expect described_since(2, reports) == ["J1-J2 20", "J5-J6 5"]
  expect described_since(3, reports) == ["J5-J6 5"]
  expect described_since(4, reports).is_empty()
}

test "an old closure stands with its cause, but only a recent report gives a delay" {
  reports: List<Report> = [closed(0, 2, 3, 50, "fire"), blocked(1, 1, 6, 90)]
  expect described_since(2, reports) == ["J2-J3 closed J2-J3 fire"]
  expect described_since(2, reports + [blocked(2, 3, 4, 5, "onlookers")])
    == ["J2-J4 closed J2-J3 5 fire"]
}

test "a stale open or clear still lifts an old closure, unless it's older still" {
  minute = each(0, 1, 2)
  reports = [closed(1, 1, 4), each(opened(minute, 2, 3, 5), cleared(minute, 2, 3))]
  expect described_since(3, reports)
    == if minute == 0 {
      ["J1-J4 closed J1-J4"]
    } else {
      ["J1-J2 closed J1-J2", "J3-J4 closed J3-J4"]
    }
}

test "an old closure's cause goes once it's lifted, but not when it's noted again" {
  fire = closed(0, 1, 2, 50, "fire")
  expect described_since(2, [fire, opened(2, 1, 2, 5)]) == ["J1-J2 5"]
  expect described_since(2, [fire, opened(1, 1, 2, 9), blocked(2, 1, 2, 5)]) == ["J1-J2 5"]
  expect described_since(2, [fire, closed(2, 1, 2)]) == ["J1-J2 closed J1-J2 fire"]
}

test "of two old closures at the same time, the longer delay still gives the cause" {
  expect described_since(2, [
    closed(1, 0, 0, 10, "crash"),
    closed(1, 0, each(0, 1), cause: "flood"),
  ])[0].ends_with(" crash")
}

test "an old closure's cause is left out if it speaks of minutes" {
  cause: Cause = each("20mins", "fire, 90MIN delays", "a 20-minute wait", "for ten minutes.")
  expect described_since(1, [closed(0, 1, 1, cause: cause)]) == ["J1 closed J1"]
  expect described_since(0, [closed(0, 1, 1, cause: cause)]) == ["J1 closed J1 {cause}"]
  expect described_since(1, [closed(0, 1, 1, cause: "2 minibuses near Axminster")])
    == ["J1 closed J1 2 minibuses near Axminster"]
}

test "an old cause that speaks of minutes gives way to that of an older closure that stands" {
  reports = [closed(0, 1, each(1, 2), cause: "fire"), closed(1, 1, 1, cause: "for 20 minutes")]
  in_any_order = each(copy reports[..], reports.reversed())
  expect described_since(2, in_any_order)[0].ends_with(" fire")
  expect described_since(1, in_any_order)[0].ends_with(" for 20 minutes")
}

test "recent queues match a simple model" (calls: List<Call>, since: Several) {
  expect described_since(since, calls.map(call => call.report())) == model_summaries(calls, since)
}

test "confirming a closure never changes its cause" (
  calls: List<Call>,
  again: Call,
  since: Several,
) {
  arrivals = calls.map(call => call.report())
  before = recorded(arrivals)
  after = recorded(arrivals + [closed(again.minute, again.from, again.from + again.length)])

  recent_after = recent(after, at_minute(since))
  for place in samples.places() {
    closure = closure_at(before, place) else continue
    expect closure_at(after, place) == closure and closure_at(recent_after, place) == closure
  }
}
