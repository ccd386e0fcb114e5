// Joins the blocked places of one carriageway into queues.
import ./reports { Blockage, Report, blockage_at, is_blocked }
import ./roads { Place, Stretch }

// An unbroken run of blocked places.
pub data Queue { first: Place, last: Place, blockage: Blockage } where first <= last

pub fn Queue.covers(self, place: Int) -> Bool { @first <= place <= @last }

pub fn Queue.stretch(self) -> Stretch { Stretch.around(@first, @last) }

pub data Published { stretch: Stretch, blockage: Blockage }

// Returns the queues in order along the road. Where no report says anything, what's already
// `published` stands, so that a lost notebook can't turn into all-clears.
pub fn find(reports: [Report], published: [Published] = []) -> List<Queue> {
  // The queues cover all that's blocked, and nothing else.
  claim every place: Int {
    is_queued(result, place) == is_held_up(reports, published, place)
  }

  // Queues that meet are one queue.
  claim every i in 1..result.size { result[i - 1].last + 1 < result[i].first }

  stretches = reports.map(report => report.stretch) + published.map(known => known.stretch)
  var found = List<Queue>(), start = 0
  while next_edge(stretches, start) is some(edge) {
    invariant every queue in found { queue.last < start }
    invariant every place: Int {
      is_queued(found, place) == (place < start and is_held_up(reports, published, place))
    }

    if hold_up_at(reports, published, start) is some(blockage) {
      append(edit found, Queue { first: start, last: edge - 1, blockage })
    }

    start = edge
  }

  found
}

pub spec fn is_queued(queues: [Queue], place: Int) -> Bool {
  any queue in queues { queue.covers(place) }
}

spec fn is_held_up(reports: [Report], published: [Published], place: Int) -> Bool {
  is_blocked(reports, place)
    or (any known in published { known.stretch.covers(place) }
      and every report in reports { not report.stretch.covers(place) })
}

fn hold_up_at(reports: [Report], published: [Published], place: Int) -> Blockage? {
  if reports.any(report => report.stretch.covers(place)) { return blockage_at(reports, place) }
  published.first_where(known => known.stretch.covers(place))?.blockage
}

// Returns the first place after `start` where a stretch begins or has just ended. All the places up
// to there are in the same stretches.
fn next_edge(stretches: [Stretch], start: Int) -> Int? {
  claim if result is some(edge) {
    start < edge and every stretch in stretches {
      not (start < stretch.from.place() < edge) and not (start < stretch.to.place() + 1 < edge)
    }
  } else {
    every stretch in stretches { stretch.to.place() < start }
  }

  stretches
    .filter(stretch => stretch.to.place() >= start)
    .map(stretch => if stretch.from.place() > start {
      stretch.from.place()
    } else {
      stretch.to.place() + 1
    })
    .min()
}

// Adds a piece of queue further along the road, and joins it to the last one if they meet.
fn append(edit queues: List<Queue>, piece: Queue) {
  if edit queues.last() is some(previous) and previous.last + 1 == piece.first {
    previous.last = piece.last
    previous.blockage = joined(previous.blockage, piece.blockage)
    return
  }

  queues.push(piece)
}

// Callers in different parts of a queue describe the same hold-up, so delays aren't added together.
fn joined(one: Blockage, other: Blockage) -> Blockage {
  (worse, milder) = if other.delay_minutes > one.delay_minutes {
    (other, one)
  } else {
    (one, other)
  }

  Blockage { delay_minutes: worse.delay_minutes, cause: worse.cause else milder.cause }
}
