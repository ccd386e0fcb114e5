// Joins the blocked places of one carriageway into queues.
part closures, proofs/closures, proofs/queues

import ./reports {
  Blockage, Cause, Closure, Report, blockage_at, closure_at, has_only_plain_delays, is_blocked,
  is_closed, is_latest_cause, is_latest_closure_cause, is_latest_delay, same_reports_same_blockage,
}
import ./roads { Place, Stretch }
import ./runs { Run, are_apart, is_in_a_run }

// An unbroken run of blocked places, some or all of which may be closed.
pub data Queue { run: Run, blockage: Blockage, closed: List<Run> }

pub fn Queue.closed_stretches(self) -> List<Stretch> { @closed.map(part => part.stretch()) }

// What the feed says of one of its incidents.
pub data Published { stretch: Stretch, blockage: Blockage, closed: List<Stretch> }

// Returns the queues in order along the road. Where no report says anything, what's already
// `published` stands, so that a lost notebook can't turn into all-clears.
pub fn find(reports: [Report], published: [Published] = []) -> List<Queue> {
  // The queues cover all that's blocked, and nothing else.
  claim every place: Int {
    is_in_a_run(runs_of(result), place) == is_blocked_counting_feed(reports, published, place)
  }

  // Queues that meet are one queue.
  claim are_apart(runs_of(result))

  // Each is a whole run of places, with the delay, cause and closed parts that they have between
  // them.
  claim every queue in result { queue.is_current(reports, published) }

  // No delay is played down or added up, and no cause is made up.
  claim every queue in result { queue.is_fair(reports, published) } by {
    joining_keeps_worst(reports, published, queue.run.first, queue.run.last)
  }

  find_without_closures(reports, published).map(queue => queue.with_closures(reports, published))
}

// This is quicker than `find`, for when it only matters where the queues are.
pub fn find_runs(reports: [Report]) -> List<Run> {
  claim every place: Int { is_in_a_run(result, place) == is_blocked(reports, place) }
  claim are_apart(result)

  find_without_closures(reports, []).map(queue => queue.run)
}

fn Queue.with_closures(self, reports: [Report], published: [Published]) -> Queue {
  closures = closures_within(reports, published, @run.first, @run.last)
  Queue {
    run: @run,
    blockage: with_closure_cause(@blockage, closures.cause),
    closed: closures.parts,
  }
}

// Why a road is shut matters more than why it's slow.
fn with_closure_cause(blockage: Blockage, closure_cause: Cause?) -> Blockage {
  Blockage { delay_minutes: blockage.delay_minutes, cause: closure_cause else blockage.cause }
}

// These queues have yet to be given their closed parts, and their closures' causes.
fn find_without_closures(reports: [Report], published: [Published]) -> List<Queue> {
  claim every place: Int {
    is_in_a_run(runs_of(result), place) == is_blocked_counting_feed(reports, published, place)
  }

  claim are_apart(runs_of(result))
  claim every queue in result {
    blockage_over(reports, published, queue.run.first, queue.run.last) == queue.blockage
      and not is_blocked_counting_feed(reports, published, queue.run.first - 1)
      and not is_blocked_counting_feed(reports, published, queue.run.last + 1)
  }

  stretches = reports.map(report => report.stretch) + published.map(known => known.stretch)
  var found = List<Queue>(), start = 0
  while next_edge(stretches, start) is some(edge) {
    invariant every queue in found { queue.run.last < start }
    invariant every place: Int {
      is_in_a_run(runs_of(found), place)
        == (place < start and is_blocked_counting_feed(reports, published, place))
    }

    invariant every queue in found {
      blockage_over(reports, published, queue.run.first, queue.run.last) == queue.blockage
    }

    invariant every queue in found {
      not is_blocked_counting_feed(reports, published, queue.run.first - 1)
        and (queue.run.last + 1 == start
          or not is_blocked_counting_feed(reports, published, queue.run.last + 1))
    }

    invariant are_apart(runs_of(found))

    if blockage_counting_feed(reports, published, start) is some(blockage) {
      prove every place in start..edge {
        blockage_counting_feed(reports, published, place) == blockage
      } by {
        same_stretches_same_blockage(reports, published, start, place)
      }

      proof level_piece(reports, published, start, start, edge - 1, blockage)
      proof if found.last() is some(previous) {
        level_piece(reports, published, previous.run.first, start, edge - 1, blockage)
      }

      append(edit found, Queue { run: Run { first: start, last: edge - 1 }, blockage, closed: [] })
    }

    start = edge
  }

  found
}

spec fn runs_of(queues: [Queue]) -> [Run] { queues.map(queue => queue.run) }

// There's clear road between any two, though they may be in any order.
pub spec fn are_separate(queues: [Queue]) -> Bool {
  every j in 0..queues.size {
    every i in 0..j {
      queues[i].run.last + 1 < queues[j].run.first or queues[j].run.last + 1 < queues[i].run.first
    }
  }
}

pub spec fn are_the_queues(queues: [Queue], reports: [Report], published: [Published]) -> Bool {
  are_apart(runs_of(queues))
    and every queue in queues { queue.is_current(reports, published) }
    and every place: Int {
      is_in_a_run(runs_of(queues), place) == is_blocked_counting_feed(reports, published, place)
    }
}

// The place is blocked by the notes, or by the feed if no note speaks of it.
pub spec fn is_blocked_counting_feed(
  reports: [Report],
  published: [Published],
  place: Int,
) -> Bool {
  is_blocked(reports, place)
    or (any known in published { known.stretch.covers(place) }
      and every report in reports { not report.stretch.covers(place) })
}

// The queue is blocked from end to end, has clear road on both sides, and has the right blockage
// and closed parts.
pub spec fn Queue.is_current(self, reports: [Report], published: [Published]) -> Bool {
  every place in @run.first..=@run.last { is_blocked_counting_feed(reports, published, place) }
    and not is_blocked_counting_feed(reports, published, @run.first - 1)
    and not is_blocked_counting_feed(reports, published, @run.last + 1)
    and are_closed_parts(@closed, reports, published, @run.first, @run.last)
    and blockage_over(reports, published, @run.first, @run.last) is some(whole)
    and @has_blockage(whole, reports, published)
}

// The queue has this delay. It has this cause too, unless one of its closures gives a cause.
spec fn Queue.has_blockage(
  self,
  whole: Blockage,
  reports: [Report],
  published: [Published],
) -> Bool {
  @blockage.delay_minutes == whole.delay_minutes
    and if is_lowest_closure_cause(none, reports, published, @run.first, @run.last) {
      @blockage.cause == whole.cause
    } else {
      is_lowest_closure_cause(@blockage.cause, reports, published, @run.first, @run.last)
    }
}

spec fn Queue.is_fair(self, reports: [Report], published: [Published]) -> Bool {
  any whole: Blockage {
    sums_up(whole, reports, published, @run.first, @run.last)
      and @has_blockage(whole, reports, published)
  }
}

// Joins what blocks each of these places, one at a time. It's none if any of them is clear.
spec fn blockage_over(
  reports: [Report],
  published: [Published],
  first: Place,
  last: Place,
) -> Blockage? {
  decreases last

  here = try blockage_counting_feed(reports, published, last)
  if last <= first {
    here
  } else {
    joined(try blockage_over(reports, published, first, last - 1), here)
  }
}

// The delay is the worst at any of these places. The cause is one of theirs, if they have any.
spec fn sums_up(
  whole: Blockage,
  reports: [Report],
  published: [Published],
  first: Place,
  last: Place,
) -> Bool {
  every place in first..=last {
    blockage_counting_feed(reports, published, place) is some(here)
      and here.delay() <= whole.delay()
      and (here.cause is none or whole.cause is not none)
  }
    and any place in first..=last {
      blockage_counting_feed(reports, published, place) is some(here)
        and here.delay() == whole.delay()
    }
    and any place in first..=last {
      blockage_counting_feed(reports, published, place) is some(here) and here.cause == whole.cause
    }
}

fn blockage_counting_feed(reports: [Report], published: [Published], place: Int) -> Blockage? {
  claim (result is not none) == is_blocked_counting_feed(reports, published, place)

  // Wherever a note speaks, it overrules the feed.
  claim if result is some(blockage) {
    if is_blocked(reports, place) {
      is_latest_delay(reports, place, blockage.delay())
        and is_latest_cause(reports, place, blockage.cause)
    } else {
      any known in published { known.stretch.covers(place) and known.blockage == blockage }
    }
  }

  if reports.any(report => report.stretch.covers(place)) { return blockage_at(reports, place) }
  published.first_where(known => known.stretch.covers(place))?.blockage
}

// Returns the first place after `start` where a stretch begins or has just ended. All the places up
// to there are in the same stretches.
fn next_edge(stretches: [Stretch], start: Int) -> Int? {
  claim if result is some(edge) {
    start < edge and every stretch in stretches {
      not (start < stretch.from.place() < edge) and not (start < stretch.to.place() + 1 < edge)
    }
  } else {
    every stretch in stretches { stretch.to.place() < start }
  }

  stretches
    .filter(stretch => stretch.to.place() >= start)
    .map(stretch => if stretch.from.place() > start {
      stretch.from.place()
    } else {
      stretch.to.place() + 1
    })
    .min()
}

// Adds a piece of queue further along the road, and joins it to the last one if they meet.
fn append(edit queues: List<Queue>, take piece: Queue) {
  if edit queues.last() is some(previous) and previous.run.last + 1 == piece.run.first {
    previous.run.last = piece.run.last
    previous.blockage = joined(previous.blockage, piece.blockage)
    return
  }

  queues.push(piece)
}

// Callers in different parts of a queue describe the same hold-up, so delays aren't added together.
fn joined(one: Blockage, other: Blockage) -> Blockage {
  (worse, milder) = if other.delay() > one.delay() { (other, one) } else { (one, other) }

  Blockage { delay_minutes: worse.delay_minutes, cause: worse.cause else milder.cause }
}
