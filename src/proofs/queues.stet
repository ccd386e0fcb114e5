// Lemmas for the claims in queues.stet.
part of queues

proof fn same_stretches_same_blockage(
  reports: [Report],
  published: [Published],
  one: Place,
  other: Place,
) {
  require every report in reports { report.stretch.covers(one) == report.stretch.covers(other) }
  require every known in published { known.stretch.covers(one) == known.stretch.covers(other) }
  claim blockage_counting_feed(reports, published, one)
    == blockage_counting_feed(reports, published, other)

  // This settles it wherever a note speaks.
  same_reports_same_blockage(reports, one, other)
}

// More places with the same blockage add nothing to it, so `find` can take them all at once.
proof fn level_piece(
  reports: [Report],
  published: [Published],
  first: Place,
  start: Place,
  last: Place,
  blockage: Blockage,
) {
  require first <= start <= last
  require every place in start..=last {
    blockage_counting_feed(reports, published, place) == blockage
  }

  claim blockage_over(reports, published, first, last)
    == blockage_over(reports, published, first, start)
  decreases last

  if start < last {
    level_piece(reports, published, first, start, last - 1, blockage)
  }
}

proof fn joining_keeps_worst(reports: [Report], published: [Published], first: Place, last: Place) {
  require first <= last
  claim if blockage_over(reports, published, first, last) is some(whole) {
    sums_up(whole, reports, published, first, last)
  }

  decreases last

  if first < last { joining_keeps_worst(reports, published, first, last - 1) }
}

pub proof fn delay_is_a_places(queue: Queue, reports: [Report]) {
  require queue.is_current(reports, [])
  claim any place in queue.run.first..=queue.run.last {
    is_latest_delay(reports, place, queue.blockage.delay())
  }

  joining_keeps_worst(reports, [], queue.run.first, queue.run.last)
}

// There's only one way to join the places into queues.
pub proof fn current_queue_is_found(
  queues: [Queue],
  reports: [Report],
  published: [Published],
  queue: Queue,
) {
  require are_the_queues(queues, reports, published), queue.is_current(reports, published)
  claim queues.has(queue)

  prove every other in queues {
    if other.run.covers(queue.run.first) { other == queue }
  } by {
    overlapping_queues_are_the_same(other, queue, reports, published)
  }
}

proof fn overlapping_queues_are_the_same(
  one: Queue,
  other: Queue,
  reports: [Report],
  published: [Published],
) {
  require one.is_current(reports, published), other.is_current(reports, published)
  require one.run.covers(other.run.first)
  claim one == other

  same_places_same_parts(one.closed, other.closed)
}

pub spec fn Queue.is_published_as(self, known: Published) -> Bool {
  known.stretch == @run.stretch()
    and known.blockage == @blockage
    and known.closed == @closed_stretches()
}

pub spec fn are_published_as(queues: [Queue], published: [Published]) -> Bool {
  every queue in queues {
    any known in published { queue.is_published_as(known) }
  }
    and every known in published {
      any queue in queues { queue.is_published_as(known) }
    }
}

// Where no note speaks, the feed's incidents count toward the queues. Even so, publishing the
// queues doesn't change them.
pub proof fn publishing_keeps_queues(
  queues: [Queue],
  reports: [Report],
  earlier: [Published],
  later: [Published],
) {
  require are_the_queues(queues, reports, earlier)
  require are_published_as(queues, later)
  claim are_the_queues(queues, reports, later)

  prove every queue in queues {
    every place: Int {
      if queue.run.stretch().covers(place) and is_unreported(reports, place) {
        queue.run.covers(place)
      }
    }
  } by {
    rounding_adds_only_reported_places(queue, reports, earlier)
  }

  publishing_keeps_closures(queues, reports, earlier, later)
  prove every queue in queues { queue.is_current(reports, later) } by {
    queue_stays_current(reports, earlier, later, queue)
  }
}

spec fn Queue.agrees_with(self, published: [Published]) -> Bool {
  every known in published {
    if @run.overlaps(known.stretch) { known.blockage == @blockage }
  }
}

proof fn queue_stays_current(
  reports: [Report],
  earlier: [Published],
  later: [Published],
  queue: Queue,
) {
  require queue.is_current(reports, earlier), queue.agrees_with(later)
  require every place: Int {
    is_blocked_counting_feed(reports, later, place)
      == is_blocked_counting_feed(reports, earlier, place)
  }

  require every place: Int {
    is_closed_counting_feed(reports, later, place)
      == is_closed_counting_feed(reports, earlier, place)
  }

  claim queue.is_current(reports, later)

  cause_can_replace_closures(reports, earlier, later, queue)
  delay_can_replace_parts(reports, earlier, later, queue, queue.run.last)
  if is_lowest_closure_cause(none, reports, earlier, queue.run.first, queue.run.last) {
    whole_can_replace_parts(reports, earlier, later, queue, queue.run.last)
  }
}

spec fn is_unreported(reports: [Report], place: Int) -> Bool {
  every report in reports { not report.stretch.covers(place) }
}

proof fn rounding_adds_only_reported_places(
  queue: Queue,
  reports: [Report],
  published: [Published],
) {
  require queue.is_current(reports, published)
  claim every place: Int {
    if queue.run.stretch().covers(place) and is_unreported(reports, place) {
      queue.run.covers(place)
    }
  }
}

// Joining this part to the whole, on either side, gives the whole.
spec fn leads_to(part: Blockage, whole: Blockage) -> Bool {
  part.delay() <= whole.delay()
    and (part.cause is none or whole.cause is not none)
    and (part.cause is none or part.delay() < whole.delay() or part.cause == whole.cause)
}

proof fn beginning_leads_to_whole(
  reports: [Report],
  published: [Published],
  first: Place,
  middle: Place,
  last: Place,
) {
  require first <= middle <= last
  claim if blockage_over(reports, published, first, last) is some(whole) {
    blockage_over(reports, published, first, middle) is some(part) and leads_to(part, whole)
  }

  decreases last

  if middle < last {
    beginning_leads_to_whole(reports, published, first, middle, last - 1)
  }
}

// Joining goes as it did before, until it meets the whole queue's blockage, and then stays at that.
proof fn whole_can_replace_parts(
  reports: [Report],
  earlier: [Published],
  later: [Published],
  queue: Queue,
  last: Place,
) {
  require queue.run.first <= last <= queue.run.last
  require blockage_over(reports, earlier, queue.run.first, queue.run.last) == queue.blockage
  require every place in queue.run.first..=queue.run.last {
    blockage_counting_feed(reports, later, place) == blockage_counting_feed(reports, earlier, place)
      or blockage_counting_feed(reports, later, place) == queue.blockage
  }

  spec so_far = blockage_over(reports, later, queue.run.first, last)
  claim so_far == blockage_over(reports, earlier, queue.run.first, last) or so_far == queue.blockage

  decreases last

  joining_keeps_worst(reports, earlier, queue.run.first, queue.run.last)
  if queue.run.first < last {
    whole_can_replace_parts(reports, earlier, later, queue, last - 1)
    beginning_leads_to_whole(reports, earlier, queue.run.first, last - 1, queue.run.last)
  }
}

// The same goes for the delay alone, when the queue's cause is a closure's.
proof fn delay_can_replace_parts(
  reports: [Report],
  earlier: [Published],
  later: [Published],
  queue: Queue,
  last: Place,
) {
  require queue.run.first <= last <= queue.run.last
  require every place in queue.run.first..=queue.run.last {
    blockage_counting_feed(reports, later, place) == blockage_counting_feed(reports, earlier, place)
      or blockage_counting_feed(reports, later, place) == queue.blockage
  }

  claim if blockage_over(reports, earlier, queue.run.first, last) is some(was)
      and was.delay() <= queue.blockage.delay() {
    blockage_over(reports, later, queue.run.first, last) is some(now)
      and (now.delay_minutes == was.delay_minutes
        or now.delay_minutes == queue.blockage.delay_minutes)
  }

  decreases last

  if queue.run.first < last {
    delay_can_replace_parts(reports, earlier, later, queue, last - 1)
  }
}
