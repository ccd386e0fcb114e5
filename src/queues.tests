import ./samples { Call, blocked, cleared, closed, model_queues, opened }

fn described(reports: [Report]) -> List<Text> {
  find(reports).map(queue => {
    var summary = "{queue.stretch()}"
    for part in queue.closed_stretches() { summary.add(" closed {part}") }
    if queue.blockage.delay_minutes is some(minutes) { summary.add(" {minutes}") }
    if queue.blockage.cause is some(cause) { "{summary} {cause}" } else { summary }
  })
}

test "queues that overlap or meet are one, with the worst delay" {
  expect described([blocked(0, 1, 3, 10), blocked(1, each(2, 3), 5, 20)]) == ["J1-J5 20"]
}

test "queues with open road between them stay apart" {
  expect described([blocked(0, 4, 4, 10), blocked(0, 1, 3, 20)]) == ["J1-J3 20", "J4 10"]
}

test "a queue that clears in the middle splits" {
  expect described([blocked(0, 1, 6, 10), cleared(1, 3, 4)]) == ["J1-J3 10", "J4-J6 10"]
  expect described([blocked(0, 1, 6, 10), cleared(1, 3, 3)]) == ["J1-J3 10", "J3-J6 10"]
}

test "a queue that clears piece by piece leaves nothing behind" {
  expect described([blocked(0, 1, 6, 10), cleared(1, 1, 3), cleared(2, 3, 6)]).is_empty()
}

test "a queue takes its cause from the worse part, until that clears" {
  reports: List<Report> = [blocked(0, 1, 2, 10, "roadworks"), blocked(0, 2, 3, 30, "crash")]
  expect find(reports)[0].blockage == Blockage { delay_minutes: 30, cause: "crash" }
  expect find(reports + [blocked(1, 3, 4, 45)])[0].blockage
    == Blockage { delay_minutes: 45, cause: "crash" }
  expect find(reports + [cleared(1, 2, 3)])[0].blockage
    == Blockage { delay_minutes: 10, cause: "roadworks" }
}

test "closures and queues that meet are one, and closures that meet are one part" {
  reports = [closed(0, 5, 6), closed(1, 4, 5), blocked(2, 1, 4, 20), closed(0, 2, 2)]
  expect described(reports) == ["J1-J6 closed J2 closed J4-J6 20"]
}

test "opening one junction makes two closed parts" {
  expect described([closed(0, 14, 16), opened(1, 15, 15, 5)])
    == ["J14-J16 closed J14-J15 closed J15-J16 5"]
}

test "a queue takes its cause from its lowest closure that has one, until that's lifted" {
  reports: List<Report> = [
    closed(0, 1, 1),
    closed(0, 2, 2, cause: "fire"),
    closed(1, 3, 3, 60, "flood"),
    blocked(2, 1, 4, 90, "onlookers"),
  ]
  expect described(reports) == ["J1-J4 closed J1 closed J2 closed J3 90 fire"]
  expect described(reports + [opened(1, 2, 2, 5)]) == ["J1-J4 closed J1 closed J3 90 flood"]
  expect described(reports + [opened(1, 2, 3, 5)]) == ["J1-J4 closed J1 90 onlookers"]
}

test "matches a simple model" (calls: List<Call>) {
  expect described(calls.map(call => call.report())) == model_queues(calls)
}
