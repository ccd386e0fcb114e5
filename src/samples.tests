// Short ways to write test data, and types whose generated values often overlap and tie.
import ./reports { Blockage, Cause, Minutes, Report, Slowdown }
import ./roads { Carriageway, Direction, Junction, Road, Stretch }

pub fn carriageway(road: Str, direction: Direction) -> Carriageway {
  Carriageway { road: Road.read(road) else panic("that's a road"), direction }
}

pub fn junction(number: Int) -> Junction {
  Junction.read("J{number}") else panic("that's a junction")
}

pub fn stretch(from: Int, to: Int) -> Stretch { Stretch.between(junction(from), junction(to)) }

pub fn blocked(minute: Int, from: Int, to: Int, delay: Minutes, cause: Cause? = none) -> Report {
  Report {
    at: Moment.epoch() + 1m * minute,
    stretch: stretch(from, to),
    condition: :blocked(Slowdown { delay_minutes: delay, cause }),
  }
}

pub fn cleared(minute: Int, from: Int, to: Int) -> Report {
  Report { at: Moment.epoch() + 1m * minute, stretch: stretch(from, to), condition: :clear }
}

pub fn closed(
  minute: Int,
  from: Int,
  to: Int,
  delay: Minutes? = none,
  cause: Cause? = none,
) -> Report {
  Report {
    ..cleared(minute, from, to),
    condition: :closed(Blockage { delay_minutes: delay, cause }),
  }
}

pub fn opened(minute: Int, from: Int, to: Int, delay: Minutes, cause: Cause? = none) -> Report {
  Report { ..cleared(minute, from, to), condition: :open(Slowdown { delay_minutes: delay, cause }) }
}

pub type Few = Int where 0 <= it <= 3
pub type Several = Int where 0 <= it <= 7
pub type Sight = clear | queue | crash | flood

// A report on junctions 0 to 10.
pub data Call { minute: Several, from: Several, length: Few, sight: Sight, severity: Few }

pub fn Call.report(self) -> Report {
  to = @from + @length
  delay = 10 * (@severity + 1)
  match @sight {
    :clear => cleared(@minute, @from, to)
    :queue => blocked(@minute, @from, to, delay)
    :crash => blocked(@minute, @from, to, delay, "crash")
    :flood => blocked(@minute, @from, to, delay, "flood")
  }
}

// Each junction that a Call can name, and the road on either side of it.
pub fn places() -> List<Int> {
  var found = List<Int>()
  for number in 0..=10 {
    for step in -1..=1 { found.push(junction(number).place() + step) }
  }

  found
}

// The delay is 0 where the road is clear.
pub data Cell { delay: Int = 0, cause: Text? = none }

// A model that shares nothing with the program. It paints the calls in time order onto a strip with
// a cell for each junction and each gap.
pub fn model_strip(calls: [Call]) -> List<Cell> {
  var strip = List.filled(22, Cell {})
  in_order =
    calls.sorted_by(call => (call.minute, call.sight is :clear, call.severity, call.sight.name))
  for call in in_order {
    for edit cell in strip[2 * call.from..=2 * (call.from + call.length)] {
      cell.delay = if call.sight is :clear { 0 } else { 10 * (call.severity + 1) }
      match call.sight {
        :clear => cell.cause = none
        :queue => {}
        :crash | :flood => cell.cause = "{call.sight.name}"
      }
    }
  }

  strip
}

// A run of blocked cells, from one junction to another.
pub data Run { from: Int, to: Int, delay: Int, cause: Text? }

pub fn model_runs(calls: [Call]) -> List<Run> {
  var found = List<Run>(), start = 0, worst = Cell {}
  for index, cell in model_strip(calls) {
    if cell.delay > 0 {
      if worst.delay == 0 { start = index }
      if cell.cause is not none and (cell.delay > worst.delay or worst.cause is none) {
        worst.cause = cell.cause
      }

      worst.delay = max(worst.delay, cell.delay)
    } else if worst.delay > 0 {
      found.push(Run { from: start / 2, to: index / 2, delay: worst.delay, cause: worst.cause })
      worst = Cell {}
    }
  }

  found
}

// Each run, as in "J1-J3 20 crash".
pub fn model_queues(calls: [Call]) -> List<Text> {
  model_runs(calls).map(run => {
    var line = if run.from == run.to { "J{run.from}" } else { "J{run.from}-J{run.to}" }
    line.add(" {run.delay}")
    if run.cause is some(cause) { line.add(" {cause}") }
    line
  })
}
