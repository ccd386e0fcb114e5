// Short ways to write test data, and types whose generated values often overlap and tie.
import random
import ./reports { Blockage, Cause, Minutes, Report, Slowdown }
import ./roads { Carriageway, Direction, Junction, Road, Stretch }

pub fn carriageway(road: Str, direction: Direction) -> Carriageway {
  Carriageway { road: Road.read(road) else panic("that's a road"), direction }
}

pub fn junction(number: Int) -> Junction {
  Junction.read("J{number}") else panic("that's a junction")
}

pub fn stretch(from: Int, to: Int) -> Stretch { Stretch.between(junction(from), junction(to)) }

pub fn at_minute(minute: Int) -> Moment { Moment.epoch() + 1m * minute }

pub fn blocked(minute: Int, from: Int, to: Int, delay: Minutes, cause: Cause? = none) -> Report {
  Report {
    at: at_minute(minute),
    stretch: stretch(from, to),
    condition: :blocked(Slowdown { delay_minutes: delay, cause }),
  }
}

pub fn cleared(minute: Int, from: Int, to: Int) -> Report {
  Report { at: at_minute(minute), stretch: stretch(from, to), condition: :clear }
}

pub fn closed(
  minute: Int,
  from: Int,
  to: Int,
  delay: Minutes? = none,
  cause: Cause? = none,
) -> Report {
  Report {
    ..cleared(minute, from, to),
    condition: :closed(Blockage { delay_minutes: delay, cause }),
  }
}

pub fn opened(minute: Int, from: Int, to: Int, delay: Minutes, cause: Cause? = none) -> Report {
  Report { ..cleared(minute, from, to), condition: :open(Slowdown { delay_minutes: delay, cause }) }
}

pub type Few = Int where 0 <= it <= 3
pub type Several = Int where 0 <= it <= 7
pub type Sight = clear | queue | crash | flood
pub type Lanes = unstated | closed | open

// A report on junctions 0 to 10. A clear's `lanes` are ignored.
pub data Call {
  minute: Several,
  from: Several,
  length: Few,
  sight: Sight,
  severity: Few,
  lanes: Lanes,
}

// It's 0 if the call gives none.
fn Call.delay(self) -> Int {
  if @sight is :clear { return 0 }
  if @lanes is :closed { 10 * @severity } else { 10 * (@severity + 1) }
}

pub fn Call.is_plain(self) -> Bool { @sight is not :clear and @lanes is :unstated }

pub fn Call.covers(self, cell: Int) -> Bool { 2 * @from <= cell <= 2 * (@from + @length) }

pub fn Call.report(self) -> Report {
  to = @from + @length
  cause: Cause? = match @sight {
    :clear => return cleared(@minute, @from, to)
    :queue => none
    :crash => "crash"
    :flood => "flood"
  }

  match @lanes {
    :unstated => blocked(@minute, @from, to, @delay(), cause)
    :closed => closed(@minute, @from, to, Minutes.of(@delay()), cause)
    :open => opened(@minute, @from, to, @delay(), cause)
  }
}

// Some days' reports, as they arrive. They often tie, and each is up to 24 hours late.
pub fn late_arrivals(edit rng: random.Rng) -> List<Report> {
  var arrivals = List<Report>(), hour = 24
  for _ in 0..30 {
    hour += 6 * rng.below(2)
    minute = 60 * (hour - 6 * rng.below(5))
    from = rng.below(8)
    to = from + rng.below(4)
    arrivals.push(match rng.below(6) {
      0 => blocked(minute, from, to, 20)
      1 => closed(minute, from, to, cause: "fire")
      2 => opened(minute, from, to, 20)
      else => cleared(minute, from, to)
    })
  }

  arrivals
}

// Each junction that a Call can name, and the road on either side of it.
pub fn places() -> List<Int> {
  var found = List<Int>()
  for number in 0..=10 {
    for step in -1..=1 { found.push(junction(number).place() + step) }
  }

  found
}

// The delay is 0 where there's none.
pub data Cell {
  delay: Int = 0,
  cause: Text? = none,
  is_closed: Bool = false,
  closure_cause: Text? = none,
}

pub fn Cell.is_blocked(self) -> Bool { @delay > 0 or @is_closed }

// A model that shares nothing with the program. It paints the calls in time order onto a strip with
// a cell for each junction and each gap.
pub fn model_strip(calls: [Call]) -> List<Cell> {
  var strip = List.filled(22, Cell {})
  in_order =
    calls.sorted_by(call => (call.minute, call.sight is :clear, call.delay(), call.sight.name))
  for call in in_order {
    for edit cell in strip[2 * call.from..=2 * (call.from + call.length)] {
      cell.delay = call.delay()
      match call.sight {
        :clear => cell.cause = none
        :queue => {}
        :crash | :flood => cell.cause = "{call.sight.name}"
      }
    }
  }

  // Closures are a second coat, in which a call that lifts them wins a tie.
  for call in in_order.sorted_by(call => (call.minute, call.lifts_closures())) {
    if call.is_plain() { continue }
    for edit cell in strip[2 * call.from..=2 * (call.from + call.length)] {
      cell.is_closed = not call.lifts_closures()
      if call.sight is :crash | :flood { cell.closure_cause = "{call.sight.name}" }
      if not cell.is_closed { cell.closure_cause = none }
    }
  }

  strip
}

// The strip of the calls from that minute on. A cell that all of the calls leave closed is closed
// here too, for the same cause, though its delay is the recent calls'.
fn model_recent_strip(calls: [Call], since: Int) -> List<Cell> {
  var strip = model_strip(calls.filter(call => call.minute >= since))
  for index, cell in model_strip(calls) {
    if cell.is_closed {
      strip[index].is_closed = true
      strip[index].closure_cause = cell.closure_cause
    }
  }

  strip
}

fn Call.lifts_closures(self) -> Bool { @sight is :clear or @lanes is :open }

// The first and last cell of each unbroken run of those that pass.
fn spans(strip: [Cell], passes: fn(Cell) -> Bool) -> List<(Int, Int)> {
  var found = List<(Int, Int)>(), start = 0
  for index, cell in strip {
    if passes(cell) { continue }
    if start < index { found.push((start, index - 1)) }
    start = index + 1
  }

  found
}

// A run of blocked cells, from one junction to another, with its closed parts' junctions.
pub data Run { from: Int, to: Int, closed: List<(Int, Int)>, delay: Int, cause: Text? }

pub fn model_runs(calls: [Call], since: Int? = none) -> List<Run> {
  strip = if since is some(minute) { model_recent_strip(calls, minute) } else { model_strip(calls) }
  spans(strip, cell => cell.is_blocked()).map(((first, last)) => {
    var worst = Cell {}
    for cell in strip[first..=last] {
      if cell.cause is not none and (cell.delay > worst.delay or worst.cause is none) {
        worst.cause = cell.cause
      }

      if worst.closure_cause is none { worst.closure_cause = cell.closure_cause }
      worst.delay = max(worst.delay, cell.delay)
    }

    parts = spans(strip, cell => cell.is_closed).filter(part => first <= part.0 <= last)
    Run {
      from: first / 2,
      to: (last + 1) / 2,
      closed: parts.map(part => (part.0 / 2, (part.1 + 1) / 2)),
      delay: worst.delay,
      cause: worst.closure_cause else worst.cause,
    }
  })
}

fn junctions(from: Int, to: Int) -> Text {
  if from == to { "J{from}" } else { "J{from}-J{to}" }
}

// Each run, as in "J1-J3 closed J2 20 crash".
pub fn model_queues(calls: [Call], since: Int? = none) -> List<Text> {
  model_runs(calls, since).map(run => {
    var line = junctions(run.from, run.to)
    for (from, to) in run.closed { line.add(" closed {junctions(from, to)}") }
    if run.delay > 0 { line.add(" {run.delay}") }
    if run.cause is some(cause) { line.add(" {cause}") }
    line
  })
}
