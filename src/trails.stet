// Where each queue has been. A queue can move wholly off its incident between two sends, and the
// notes that joined the two are dropped as the road clears, so this is what still connects them.
import json { Json }
import ./queues
import ./reports { Report }
import ./roads { Stretch }
import ./runs { Run }

// `ground` is all that the queue at `stretch` has covered, with those that it came from.
pub data Trail { stretch: Stretch, ground: Stretch }

pub Trail is Json

// One carriageway's past. A late note can change where every later queue came from, so the last
// day's reports are all kept, and are only followed when the trails are asked for.
pub type History {
  settled: List<Report> = [],        // What's left of the reports before those.
  settled_trails: List<Trail> = [],  // The trails of its queues.
  last_day: List<Report> = [],       // These are in the order of events.
}

pub History is Json

const max_lateness = 24h

// A past whose reports weren't all kept, and so is settled already.
pub fn History.resume(reports: [Report], trails: [Trail]) -> History {
  History { settled: reports, settled_trails: trails }
}

// The same, for queues whose trails aren't known either.
pub fn History.begin(reports: [Report]) -> History {
  trails = queues.find_runs(reports)
    .map(queue => Trail { stretch: queue.stretch(), ground: queue.stretch() })
  History.resume(reports, trails)
}

// Blockages come before clears at the same time. Reports that still tie do the same to the trails.
pub fn order_of_events(report: Report) -> (Moment, Bool, Int, Int) {
  (report.at, report.condition is :clear, report.stretch.from.rank, report.stretch.to.rank)
}

// A report that's too late for the last day is settled at once, after those that already are.
pub fn History.add(edit self, report: Report) {
  position = order_of_events(report)
  start = @last_day.partition_point(known => order_of_events(known) < position)
  end = @last_day.partition_point(known => order_of_events(known) <= position)
  if @last_day[start..end].has(report) { return }
  @last_day.insert(end, report)

  horizon = @last_day[@last_day.size - 1].at - max_lateness
  expired = @last_day.partition_point(known => known.at < horizon)
  for known in @last_day[..expired] { follow(edit @settled_trails, edit @settled, known) }
  @last_day.remove_range(0, expired)
}

pub fn History.trails(self) -> List<Trail> {
  var trails = @settled_trails, page = copy @settled
  for report in @last_day { follow(edit trails, edit page, report) }
  trails
}

// Records a report, and brings the trails of that page's queues up to date.
fn follow(edit trails: List<Trail>, edit page: List<Report>, report: Report) {
  reports.record(edit page, report)
  noted = report.stretch

  // Only the queues that the note touches can have changed, so only they are found again.
  touched = trails.filter(trail => trail.stretch.overlaps(noted))
  var window = noted
  for trail in touched { window = window.spanning(trail.stretch) }
  nearby = page.filter(known => known.stretch.overlaps(window))

  trails.retain(trail => not trail.stretch.overlaps(noted))
  for queue in queues.find_runs(nearby) {
    if queue.overlaps(window) { trails.push(trail_of(queue, touched, noted)) }
  }
}

// A queue that this note begins starts with the note's whole stretch, since a late note may tell of
// ground that it has already left.
fn trail_of(queue: Run, earlier: [Trail], noted: Stretch) -> Trail {
  // No ground is forgotten while any part of its queue is left.
  claim result.stretch == queue.stretch()
  claim every trail in earlier {
    if queue.overlaps(trail.stretch) { result.ground.contains(trail.ground) }
  }

  sources = earlier.filter(trail => queue.overlaps(trail.stretch))
  var ground = if sources.is_empty() { noted } else { queue.stretch() }
  for source in sources { ground = ground.spanning(source.ground) }
  Trail { stretch: queue.stretch(), ground }
}
