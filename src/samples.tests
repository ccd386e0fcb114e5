// Short ways to write test data, and types whose generated values often overlap and tie.
import ./reports { Blockage, Cause, Minutes, Report }
import ./roads { Carriageway, Direction, Junction, Road, Stretch }

pub fn carriageway(road: Str, direction: Direction) -> Carriageway {
  Carriageway { road: Road.read(road) else panic("that's a road"), direction }
}

pub fn junction(number: Int) -> Junction {
  Junction.read("J{number}") else panic("that's a junction")
}

pub fn stretch(from: Int, to: Int) -> Stretch { Stretch.between(junction(from), junction(to)) }

pub fn blocked(minute: Int, from: Int, to: Int, delay: Minutes, cause: Cause? = none) -> Report {
  Report {
    at: Moment.epoch() + 1m * minute,
    stretch: stretch(from, to),
    condition: :blocked(Blockage { delay_minutes: delay, cause }),
  }
}

pub fn cleared(minute: Int, from: Int, to: Int) -> Report {
  Report { at: Moment.epoch() + 1m * minute, stretch: stretch(from, to), condition: :clear }
}

pub type Few = Int where 0 <= it <= 3
pub type Several = Int where 0 <= it <= 7
pub type Sight = clear | queue | crash | flood

// A report on junctions 0 to 10.
pub data Call { minute: Several, from: Several, length: Few, sight: Sight, severity: Few }

pub fn Call.report(self) -> Report {
  to = @from + @length
  delay = 10 * (@severity + 1)
  match @sight {
    :clear => cleared(@minute, @from, to)
    :queue => blocked(@minute, @from, to, delay)
    :crash => blocked(@minute, @from, to, delay, "crash")
    :flood => blocked(@minute, @from, to, delay, "flood")
  }
}

// Each junction that a Call can name, and the road on either side of it.
pub fn places() -> List<Int> {
  var found = List<Int>()
  for number in 0..=10 {
    for step in -1..=1 { found.push(junction(number).place() + step) }
  }

  found
}

// A model that shares nothing with the program. It paints the calls in time order onto a strip with
// a cell for each junction and each gap. A cell holds its delay, or 0 if it's clear.
pub fn model_strip(calls: [Call]) -> List<Int> {
  var strip = List.filled(22, 0)
  for call in calls.sorted_by(call => (call.minute, call.sight is :clear, call.severity)) {
    for cell in 2 * call.from..=2 * (call.from + call.length) {
      strip[cell] = if call.sight is :clear { 0 } else { 10 * (call.severity + 1) }
    }
  }

  strip
}

// Each run of blocked cells, as in "J1-J3 20".
pub fn model_queues(calls: [Call]) -> List<Text> {
  var found = List<Text>(), start = 0, worst = 0
  for cell, delay in model_strip(calls) {
    if delay > 0 {
      if worst == 0 { start = cell }
      worst = max(worst, delay)
    } else if worst > 0 {
      (from, to) = (start / 2, cell / 2)
      found.push(if from == to { "J{from} {worst}" } else { "J{from}-J{to} {worst}" })
      worst = 0
    }
  }

  found
}
