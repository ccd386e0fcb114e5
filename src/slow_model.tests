// A slow, simple model of the queues that some calls lead to. It shares no code with the program,
// so that one slip can't change both.
import ./samples { Call }

// The delay is 0 where there's none.
pub data Cell {
  delay: Int = 0,
  cause: Text? = none,
  is_closed: Bool = false,
  closure_cause: Text? = none,
}

pub fn Cell.is_blocked(self) -> Bool { @delay > 0 or @is_closed }

// Paints the calls in time order onto a strip with a cell for each junction and each gap.
pub fn model_strip(calls: [Call]) -> List<Cell> {
  var strip = List.filled(22, Cell {})
  in_order =
    calls.sorted_by(call => (call.minute, call.sight is :clear, call.delay(), call.sight.name))
  for call in in_order {
    for edit cell in strip[2 * call.from..=2 * (call.from + call.length)] {
      cell.delay = call.delay()
      match call.sight {
        :clear => cell.cause = none
        :queue => {}
        :crash | :flood => cell.cause = "{call.sight.name}"
      }
    }
  }

  // Closures are a second coat, in which a call that lifts them wins a tie.
  for call in in_order.sorted_by(call => (call.minute, call.lifts_closures())) {
    if call.is_plain() { continue }
    for edit cell in strip[2 * call.from..=2 * (call.from + call.length)] {
      cell.is_closed = not call.lifts_closures()
      if call.sight is :crash | :flood { cell.closure_cause = "{call.sight.name}" }
      if not cell.is_closed { cell.closure_cause = none }
    }
  }

  strip
}

// The strip of the calls from that minute on. A cell that all of the calls leave closed is closed
// here too, for the same cause, though its delay is the recent calls'.
fn model_recent_strip(calls: [Call], since: Int) -> List<Cell> {
  var strip = model_strip(calls.filter(call => call.minute >= since))
  for index, cell in model_strip(calls) {
    if cell.is_closed {
      strip[index].is_closed = true
      strip[index].closure_cause = cell.closure_cause
    }
  }

  strip
}

fn Call.lifts_closures(self) -> Bool { @sight is :clear or @lanes is :open }

// The first and last cell of each unbroken run of those that pass.
fn spans(strip: [Cell], passes: fn(Cell) -> Bool) -> List<(Int, Int)> {
  var found = List<(Int, Int)>(), start = 0
  for index, cell in strip {
    if passes(cell) { continue }
    if start < index { found.push((start, index - 1)) }
    start = index + 1
  }

  found
}

// A run of blocked cells, from one junction to another, with its closed parts' junctions.
pub data ModelQueue { from: Int, to: Int, closed: List<(Int, Int)>, delay: Int, cause: Text? }

pub fn model_queues(calls: [Call], since: Int? = none) -> List<ModelQueue> {
  strip = if since is some(minute) { model_recent_strip(calls, minute) } else { model_strip(calls) }
  spans(strip, cell => cell.is_blocked()).map(((first, last)) => {
    var worst = Cell {}
    for cell in strip[first..=last] {
      if cell.cause is not none and (cell.delay > worst.delay or worst.cause is none) {
        worst.cause = cell.cause
      }

      if worst.closure_cause is none { worst.closure_cause = cell.closure_cause }
      worst.delay = max(worst.delay, cell.delay)
    }

    parts = spans(strip, cell => cell.is_closed).filter(part => first <= part.0 <= last)
    ModelQueue {
      from: first / 2,
      to: (last + 1) / 2,
      closed: parts.map(part => (part.0 / 2, (part.1 + 1) / 2)),
      delay: worst.delay,
      cause: worst.closure_cause else worst.cause,
    }
  })
}

fn junctions(from: Int, to: Int) -> Text {
  if from == to { "J{from}" } else { "J{from}-J{to}" }
}

// Each queue, as in "J1-J3 closed J2 20 crash".
pub fn model_summaries(calls: [Call], since: Int? = none) -> List<Text> {
  model_queues(calls, since).map(queue => {
    var line = junctions(queue.from, queue.to)
    for (from, to) in queue.closed { line.add(" closed {junctions(from, to)}") }
    if queue.delay > 0 { line.add(" {queue.delay}") }
    if queue.cause is some(cause) { line.add(" {cause}") }
    line
  })
}
