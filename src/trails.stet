// Where each queue has been. A queue can move wholly off its incident between two sends, and the
// notes that joined the two are dropped as the road clears, so this is what still connects them.
import json { Json }
import ./queues { Run }
import ./reports { Report }
import ./roads { Stretch }

// `ground` is all that the queue at `stretch` has covered, with those that it came from.
pub data Trail { stretch: Stretch, ground: Stretch }

pub Trail is Json

// Trails for queues whose past isn't known.
pub fn begin(reports: [Report]) -> List<Trail> {
  queues.find_runs(reports)
    .map(queue => Trail { stretch: queue.stretch(), ground: queue.stretch() })
}

// Brings one carriageway's trails up to date, once a note about `noted` has been recorded.
pub fn follow(edit trails: List<Trail>, reports: [Report], noted: Stretch) {
  // Only the queues that the note touches can have changed, so only they are found again.
  touched = trails.filter(trail => trail.stretch.overlaps(noted))
  var window = noted
  for trail in touched { window = window.spanning(trail.stretch) }
  nearby = reports.filter(report => report.stretch.overlaps(window))

  trails.retain(trail => not trail.stretch.overlaps(noted))
  for queue in queues.find_runs(nearby) {
    if queue.overlaps(window) { trails.push(trail_of(queue, touched, noted)) }
  }
}

// A queue that this note begins starts with the note's whole stretch, since a late note may tell of
// ground that it has already left.
fn trail_of(queue: Run, earlier: [Trail], noted: Stretch) -> Trail {
  // No ground is forgotten while any part of its queue is left.
  claim result.stretch == queue.stretch()
  claim every trail in earlier {
    if queue.overlaps(trail.stretch) { result.ground.contains(trail.ground) }
  }

  sources = earlier.filter(trail => queue.overlaps(trail.stretch))
  var ground = if sources.is_empty() { noted } else { queue.stretch() }
  for source in sources { ground = ground.spanning(source.ground) }
  Trail { stretch: queue.stretch(), ground }
}
