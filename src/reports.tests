import ./samples { Call, blocked, cleared, closed, junction, opened, places, recorded }

fn at_junction(number: Int, arrivals: [Report]) -> Blockage? {
  blockage_at(recorded(arrivals), junction(number).place())
}

test "an older report blocks only what hasn't been cleared since" {
  arrivals = [cleared(30, 2, 3), blocked(each(10, 30), 1, 4, 20)]
  expect at_junction(each(2, 3), arrivals) is none
  expect at_junction(each(1, 4), arrivals) == Blockage { delay_minutes: 20 }
}

test "an older all-clear doesn't lift a newer blockage" {
  expect at_junction(1, [blocked(31, 1, 2, 5), cleared(30, 1, 2)]) == Blockage { delay_minutes: 5 }
}

test "the newest delay counts, and the longer of two at the same time" {
  expect at_junction(1, [blocked(2, 1, 2, 5), blocked(1, 1, 2, 40)])?.delay_minutes == 5
  expect at_junction(1, [blocked(1, 1, 2, 40), blocked(1, 1, 2, 5)])?.delay_minutes == 40
}

test "a cause lasts until another is given or the road clears" {
  crash = blocked(1, 1, 2, 10, "crash")
  expect at_junction(1, [crash, blocked(3, 1, 2, 20)])
    == Blockage { delay_minutes: 20, cause: "crash" }
  expect at_junction(1, [crash, blocked(3, 1, 1, 20, "cattle")])
    == Blockage { delay_minutes: 20, cause: "cattle" }
  expect at_junction(1, [crash, cleared(2, 1, 1), blocked(3, 1, 2, 20)])
    == Blockage { delay_minutes: 20 }
}

test "a queue that comes every day doesn't fill the list" {
  var arrivals = List<Report>()
  for day in 0..365 {
    arrivals.extend([blocked(day * 1440, 1, 3, 20), cleared(day * 1440 + 60, 1, 3)])
  }

  expect recorded(arrivals).size == 1
}

fn closure_at_junction(number: Int, arrivals: [Report]) -> Closure? {
  in_any_order = each(copy arrivals, arrivals.reversed())
  closure_at(recorded(in_any_order), junction(number).place())
}

test "a plain delay never lifts a closure, or changes its cause" {
  arrivals = [closed(1, 1, 2, cause: "fire"), blocked(each(0, 1, 2), 1, 2, 20, "onlookers")]
  expect closure_at_junction(1, arrivals) == Closure { cause: "fire" }
}

test "a closure is lifted by an open or a clear that's at least as new" {
  minute = each(0, 1, 2)
  arrivals = [closed(1, 1, 2), each(opened(minute, 1, 2, 5), cleared(minute, 1, 2))]
  expect (closure_at_junction(1, arrivals) is none) == (minute >= 1)
}

test "a reopening still overrules a late closure once newer notes have covered it" {
  late = closed(1, 1, 2, cause: "fire")
  expect closure_at_junction(1, [opened(2, 1, 2, 5), blocked(3, 1, 2, 20), late]) is none
  expect closure_at_junction(1, [opened(2, 1, 2, 5), closed(3, 1, 2), late])
    == Closure { cause: none }
}

test "the newest closure that gives a cause gives the closure's" {
  arrivals = [closed(1, 1, 2, cause: "crash"), closed(2, 1, 1, cause: "fire"), closed(3, 1, 2)]
  expect closure_at_junction(1, arrivals) == Closure { cause: "fire" }
  expect closure_at_junction(2, arrivals) == Closure { cause: "crash" }
}

test "a newest closure with no delay leaves none, but loses a tie" {
  expect at_junction(1, [blocked(1, 1, 2, 30), closed(2, 1, 1)]) == Blockage { delay_minutes: none }
  expect at_junction(1, [blocked(1, 1, 2, 1), closed(1, 1, 2)]) == Blockage { delay_minutes: 1 }
}

test "a road that closes and reopens every night doesn't fill the list" {
  var arrivals = List<Report>()
  for day in 0..365 {
    arrivals.extend([closed(day * 1440, 1, 3, cause: "works"), opened(day * 1440 + 60, 1, 3, 5)])
  }

  expect recorded(arrivals).size == 2
}

test "order, repeats and what's dropped make no difference" (calls: List<Call>) {
  all = calls.map(call => call.report())
  forward = recorded(all)
  backward = recorded(all.reversed())
  expect recorded(all + all) == forward
  for place in places() {
    expect blockage_at(forward, place) == blockage_at(all, place)
    expect blockage_at(backward, place) == blockage_at(all, place)
    expect closure_at(forward, place) == closure_at(all, place)
    expect closure_at(backward, place) == closure_at(all, place)
  }
}
